// Plays the sessions that README.md shows, so that they stay true.
import server/scenarios
import ./steps/operator { Setup, with_server }
import ./steps/treasurer { send }

with scenarios

const readme: Str = embed "../../README.md"

// The lines of each fenced block.
fn blocks() -> List<List<Text>> {
  var all = List<List<Text>>()
  for at, piece in readme.split_text("```").list() {
    if at % 2 == 1 { all.push(piece.lines()[1..].map(line => copy line)) }
  }

  all
}

// Returns the replies, with each receipt's id and time left out as README.md leaves them.
fn play(connection: Str, typed: [Text]) -> List<Text> {
  send(connection, typed.join("\n")).lines().map(line => {
    line.split(' ')
      .map(word => if word.cut('=').0 is "id" | "at" { "{word[..3]}…" } else { "{word}" })
      .join(" ")
  })
}

test "README.md's sessions run as shown" {
  with_server(Setup { tokens: "ames:demo-token-not-a-secret" }, () => {
    [_, first, replies, ..] = blocks() else panic("it begins with the server and a first report")
    expect play("first", first[1..first.size - 1]) == replies

    later = blocks().filter(block => block[0].starts_with("> "))
    expect later.size == 3
    for block in later {
      typed = block.filter_map(line => line.strip_prefix("> ").map(rest => copy rest))
      expect play("later", typed) == block.filter(line => not line.starts_with("> "))
    }
  })
}
