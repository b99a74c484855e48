// Runs the built server in 2 GB. Ames uses all of her connections at once, and Boyd has to be able
// to file all the same.
import tasks
import server/listener
import ./client {
  all_sessions, alone, ask, file_gifts, file_largest, first_day, log_in, read_reply, run_server,
}

const amending: List<Text> = ["AMEND Q1", "VALIDATE", "DRAFT", "SHOW Q1"]

fn main() {
  run_server("shows", _ => file_beside_unread_shows())
  run_server("unread", _ => file_beside_amendments(false))
  run_server("read", _ => file_beside_amendments(true))
  run_server("ordinary", _ => amend_an_ordinary_report())
}

fn file_beside_unread_shows() {
  alone(:ames, file_largest)
  var modest = log_in(:cole), large = log_in(:boyd), crowd = all_sessions()
  for edit other in crowd { other.desk.send("SHOW Q1\n") }
  for edit other in crowd { _ = other.desk.peek(1) }  // The server has begun each reply.

  file_gifts(edit modest.desk, "Q1", first_day(1), 0, 500)
  file_largest(edit large.desk)

  // Neither the crowd nor his own idle session stops Boyd from sending far ahead of his replies.
  alone(:boyd, desk => {
    _ = ask(edit desk, "SHOW Q1\n{"x".repeat(60_000_000)}")
    if not read_reply(edit desk)[0].starts_with("ERR line_too_long ") { panic("a reply was lost") }
  })

  _ = ask(edit large.desk, "QUIT")
  crowd.clear()
}

fn file_beside_amendments(reads_replies: Bool) {
  alone(:ames, file_largest)
  whole = alone(:ames, desk => {
    var replies = List<List<Text>>()
    for request in amending { replies.push(ask(edit desk, request)) }
    replies
  })

  var crowd = all_sessions()
  for edit other in crowd { other.desk.send("{amending.join("\n")}\n") }
  _ = tasks.all(
    () => if reads_replies {
      tasks.each(edit crowd, (_, other) => check_replies(edit other.desk, whole))
    },
    () => alone(:boyd, file_largest),
  )

  crowd.clear()
  _ = tasks.sleep(2s)  // A session that's in the middle of a request doesn't see the close at once.
  alone(:ames, desk => {
    for request in ["AMEND Q1", "VALIDATE"] { _ = ask(edit desk, request) }
    receipt = ask(edit desk, "ATTEST 0 Pat")[0]
    if not receipt.starts_with("RECEIPT Q1 version=2 ") { panic("the amendment got {receipt}") }
    if ask(edit desk, "SHOW Q1 1") != whole.last() { panic("the original changed") }
  })
}

// `whole` has the replies that a connection gets when it's alone.
fn check_replies(edit desk: listener.Connection, whole: [List<Text>]) {
  var has_draft = true
  for at, request in amending {
    reply = read_reply(edit desk)
    if reply == whole[at] { continue }
    if reply[0].starts_with("ERR no_draft ") and not has_draft { continue }
    if not reply[0].starts_with("ERR busy ") { panic("{request} got {reply[0]}") }
    if request == "AMEND Q1" { has_draft = false }
  }
}

fn amend_an_ordinary_report() {
  alone(:ames, desk => file_gifts(edit desk, "Q1", first_day(1), 0, 2_000))
  var crowd = all_sessions()
  for edit other in crowd {
    for request in amending { _ = ask(edit other.desk, request) }
  }
}
