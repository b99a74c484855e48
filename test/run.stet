// Runs the built server on real sockets, with the demo's session, a busy year that's sent all at
// once, and the largest report that the limits allow, which has to be readable after a restart.
// Last, one committee tries to use up the memory, by connecting and by amending, while others file.
import exec
import io
import net
import settings
import server/listener

const rulebook: Str = embed "../demo/rulebook.json"
const demo: Str = embed "../demo/session.txt"

const tokens: Text = [
  "ames:demo-token-not-a-secret",
  "boyd:token-for-tests-boyd",
  "cole:token-for-tests-cole",
  "dunn:token-for-tests-dunn",
  "eddy:token-for-tests-eddy",
].join(",")

const max_rows = 20_000

fn main() {
  io.save("rules.json", rulebook)
  with_server(play_demo)
  with_server(play_busy_year)

  var shown = List<Text>()
  with_server(desk => {
    file_largest(edit desk, "token-for-tests-boyd")
    shown = ask(edit desk, "SHOW Q1")
  })

  with_server(desk => {
    for request in [
      "LOGIN token-for-tests-boyd",
      "AMEND Q1",
      "DRAFT",
      "VALIDATE",
      "ATTEST 0 Lou",
      "AUDIT",
    ] {
      _ = ask(edit desk, request)
    }

    if ask(edit desk, "SHOW Q1 1") != shown { panic("the original changed") }
    if not ask(edit desk, "TOTALS").has("OK donors=20000 cash=0.00") { panic("wrong totals") }
  })

  with_server(file_in_a_crowd)
  with_server(file_after_amendments)
}

fn server_port() -> net.Port { settings.port("PORT") else panic("PORT isn't set") }

fn with_server<E>(talk: fn(edit listener.Connection) fails E) {
  program = Env.get("PROGRAM") else panic("PROGRAM isn't set")
  port = server_port()
  command = exec.any_program("env", [
    "TOKENS={tokens}",
    "STET_MEMORY=2G",
    copy Str(program),
    "--listen",
    "127.0.0.1:{port}",
    "--rulebook",
    "rules.json",
  ])
  :started(server) = exec.start(command, exec.Start { output: :pipe, error: :inherit })
    else panic("the server didn't start")
  if Exec.stream(server, :output)?.next() is none { panic("the server didn't start") }

  socket = net.connect("127.0.0.1", port)
  var desk = listener.wrap_outgoing(socket.id(), 60s)
  talk(edit desk)
  if exec.stop(server, :term, 30s) is not :exited(0) { panic("the server didn't stop cleanly") }
}

fn read_reply(edit desk: listener.Connection) -> List<Text> {
  var lines = List<Text>()
  loop {
    line = desk.read_line(2_048).utf8_lossy()
    lines.push(line)
    if line.starts_with("OK ") or line.starts_with("ERR ") { return lines }
  }
}

fn ask(edit desk: listener.Connection, request: Str) -> List<Text> {
  desk.send("{request}\n")
  lines = read_reply(edit desk)
  if lines[0].starts_with("ERR ") { panic("{request.first_bytes(20)}: {lines[0]}") }
  lines
}

fn play_demo(edit desk: listener.Connection) {
  desk.send(demo)
  var lines = List<Text>()
  while not lines.has("OK goodbye, ames") { lines += read_reply(edit desk) }
  for expected in [
    "FLAG crossed_threshold ann-lee given=225.00",
    "DISAGREES Q2 version=1",
    "OK donors=1 cash=530.00",
  ] {
    if not lines.has(expected) { panic("the demo didn't print {expected}") }
  }
}

// Like README.md's command for the demo, this sends every request before it reads any reply.
fn play_busy_year(edit desk: listener.Connection) {
  var session = "LOGIN token-for-tests-cole\n", cash = 0
  for at, month in ["01", "04", "07", "10"] {
    session.add("REPORT Q{at + 1} {cash}\nSCHEDULE contributions\n")
    for row in 0..max_rows { session.add("2026-{month}-01,donor-{row},250\n") }
    session.add("END\nVALIDATE\n")
    for warning in 1..=max_rows {
      session.add("EXPLAIN {warning} {"We have asked. ".repeat(10)}\n")
    }

    cash += 250 * max_rows
    session.add("VALIDATE\nATTEST {cash} Kim\n")
  }

  desk.send("{session}QUIT\n")
  var lines = List<Text>()
  while lines.last() != "OK goodbye, cole" { lines += read_reply(edit desk) }
  if lines.count(line => line.starts_with("RECEIPT ")) != 4 { panic("a quarter wasn't filed") }
}

// Every field is as long as it can be, and every donor has a flag and two warnings.
fn file_largest(edit desk: listener.Connection, token: Str) {
  _ = ask(edit desk, "LOGIN {token}")
  _ = ask(edit desk, "REPORT Q1 0")

  text = `"`.repeat(402)  // This is CSV for 200 quotation marks.
  send_full(edit desk, "contributions", row => "2026-01-01,{row.zero_pad(64)},1000000000")
  send_full(edit desk, "refunds", row => "2026-01-01,{row.zero_pad(64)},500000000")
  send_full(edit desk, "spending", _ => "2026-01-01,{text},500000000,{text}")
  send_full(edit desk, "disclosures", row => "x{row.zero_pad(63)},{text},{text},{text}")

  _ = ask(edit desk, "VALIDATE")
  for warning in 1..=2 * max_rows { desk.send("EXPLAIN {warning} {`"`.repeat(500)}\n") }
  for _ in 0..2 * max_rows {
    if read_reply(edit desk) != ["OK explained"] { panic("an explanation was refused") }
  }

  _ = ask(edit desk, "VALIDATE")
  _ = ask(edit desk, "ATTEST 0 Lou")
}

fn send_full(edit desk: listener.Connection, schedule: Str, row: fn(Int) -> Text) {
  _ = ask(
    edit desk,
    "SCHEDULE {schedule}\n{List.filled_by(max_rows, at => row(at)).join("\n")}\nEND",
  )
}

// Boyd opens his largest report on one connection after another, and Dunn still has to get hers in.
fn file_in_a_crowd(edit desk: listener.Connection) {
  var sockets = List<net.Conn>()
  for _ in 0..100 {
    socket = net.connect("127.0.0.1", server_port())
    var other = listener.wrap_outgoing(socket.id(), 60s)
    sockets.push(socket)
    other.send("LOGIN token-for-tests-boyd\nAMEND Q1\n")
    {
      for _ in 0..2 { _ = other.read_line(2_048) }
    } catch _ {}  // It doesn't matter here how the server turns him away.
  }

  file_largest(edit desk, "token-for-tests-dunn")
  sockets.clear()
}

// Boyd amends his largest report until he's refused, and Eddy still has to get his in.
fn file_after_amendments(edit desk: listener.Connection) {
  socket = net.connect("127.0.0.1", server_port())
  var other = listener.wrap_outgoing(socket.id(), 60s)
  _ = ask(edit other, "LOGIN token-for-tests-boyd")
  loop {
    for request in ["AMEND Q1", "VALIDATE"] { _ = ask(edit other, request) }
    other.send("ATTEST 0 Lou\n")
    answer = read_reply(edit other)[0]
    if answer.starts_with("ERR over_quota") { break }
    if not answer.starts_with("RECEIPT") { panic("an amendment got {answer}") }
  }

  file_largest(edit desk, "token-for-tests-eddy")
}
