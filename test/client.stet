// What the scripts share: starting the built server, and talking to it.
import exec
import io
import net
import settings
import server/listener

const quarterly: Str = embed "../demo/rulebook.json"

pub type Committee = ames | boyd | cole | dunn | eddy

// Ames has the token that the demo logs in with.
pub fn Committee.token(self) -> Text {
  if self is :ames { "demo-token-not-a-secret" } else { "token-for-tests-{@name}" }
}

const tokens: Text = Committee.all.map(each => "{each.name}:{each.token()}").join(",")

pub const max_rows = 20_000
const max_sessions = 8

fn server_port() -> net.Port { settings.port("PORT") else panic("PORT isn't set") }

pub fn run_server<E>(data: Str, play: fn(exec.Child) fails E) {
  server = start_server(data, quarterly)
  play(server)
  stop_server(server)
}

pub fn start_server(data: Str, rulebook: Str) -> exec.Child {
  io.save("rules.json", rulebook)
  program = Env.get("PROGRAM") else panic("PROGRAM isn't set")
  port = server_port()
  command = exec.any_program("env", [
    "TOKENS={tokens}",
    "STET_MEMORY=2G",
    copy Str(program),
    "--listen",
    "127.0.0.1:{port}",
    "--rulebook",
    "rules.json",
    "--data",
    data,
  ])
  :started(server) = exec.start(command, exec.Start { output: :pipe, error: :inherit })
    else panic("the server didn't start")
  if Exec.stream(server, :output)?.next() is none { panic("the server didn't start") }
  server
}

pub fn stop_server(server: exec.Child) {
  if exec.stop(server, :term, 30s) is not :exited(0) { panic("the server didn't stop cleanly") }
}

pub fn read_reply(edit desk: listener.Connection) -> List<Text> {
  var lines = List<Text>()
  loop {
    line = desk.read_line(2_048).utf8_lossy()
    lines.push(line)
    if line.starts_with("OK ") or line.starts_with("ERR ") { return lines }
  }
}

pub fn ask(edit desk: listener.Connection, request: Str) -> List<Text> {
  desk.send("{request}\n")
  lines = read_reply(edit desk)
  if lines[0].starts_with("ERR ") { panic("{request.first_bytes(20)}: {lines[0]}") }
  lines
}

// Dropping it closes the connection.
pub unique type Treasurer { pub socket: net.Conn, pub desk: listener.Connection }

pub fn connect() -> Treasurer {
  socket = net.connect("127.0.0.1", server_port())
  desk = listener.wrap_outgoing(socket.id(), 60s)
  Treasurer { socket, desk }
}

pub fn log_in(committee: Committee) -> Treasurer {
  var treasurer = connect()
  _ = ask(edit treasurer.desk, "LOGIN {committee.token()}")
  treasurer
}

pub fn alone<R: Owned, E>(
  committee: Committee,
  talk: fn(edit listener.Connection) -> R fails E,
) -> R {
  var treasurer = log_in(committee)
  outcome = talk(edit treasurer.desk)
  _ = ask(edit treasurer.desk, "QUIT")
  outcome
}

pub fn all_sessions() -> List<Treasurer> {
  var crowd = List<Treasurer>()
  for _ in 0..max_sessions { crowd.push(log_in(:ames)) }
  crowd
}

// Files an original in which that many donors each give a dollar.
pub fn file_gifts(
  edit desk: listener.Connection,
  period: Str,
  day: Str,
  opening: Int,
  donors: Size,
) {
  _ = ask(edit desk, "REPORT {period} {opening}")
  send_rows(edit desk, donors, "contributions", row => "{day},donor-{row},1.00")
  _ = ask(edit desk, "VALIDATE")
  [receipt, summary] = ask(edit desk, "ATTEST {opening + donors} Pat") else panic("no receipt")
  if not receipt.starts_with("RECEIPT {period} version=1 ") or summary != "OK filed disagreeing=0" {
    panic("ATTEST got {receipt}, and {summary}")
  }
}

pub fn file_largest(edit desk: listener.Connection) { file_widest(edit desk, max_rows) }

// Every field is as long as it can be, and every donor has a flag and two warnings.
pub fn file_widest(edit desk: listener.Connection, rows: Size, quarter: Int = 1) {
  _ = ask(edit desk, "REPORT Q{quarter} 0")

  day = first_day(quarter)
  text = `"`.repeat(399) + `x"`  // This is CSV for 199 quotation marks and a letter.
  send_rows(edit desk, rows, "contributions", row => "{day},{row.zero_pad(64)},1000000000")
  send_rows(edit desk, rows, "refunds", row => "{day},{row.zero_pad(64)},500000000")
  send_rows(edit desk, rows, "spending", _ => "{day},{text},500000000,{text}")
  send_rows(edit desk, rows, "disclosures", row => "x{row.zero_pad(63)},{text},{text},{text}")

  _ = ask(edit desk, "VALIDATE")
  for warning in 1..=2 * rows { desk.send("EXPLAIN {warning} {`"`.repeat(499)}x\n") }
  for _ in 0..2 * rows {
    if read_reply(edit desk) != ["OK explained"] { panic("an explanation was refused") }
  }

  _ = ask(edit desk, "VALIDATE")
  _ = ask(edit desk, "ATTEST 0 Lou")
}

pub fn first_day(quarter: Int) -> Text { "2026-{(3 * quarter - 2).zero_pad(2)}-01" }

pub fn send_rows(edit desk: listener.Connection, rows: Size, schedule: Str, row: fn(Int) -> Text) {
  _ = ask(edit desk, "SCHEDULE {schedule}\n{List.filled_by(rows, at => row(at)).join("\n")}\nEND")
}

pub fn expect_reply(edit desk: listener.Connection, request: Str, summary: Str) {
  last = ask(edit desk, request).last() else ""
  if last != summary { panic("{request} got {last}") }
}

pub fn validate_restating(edit desk: listener.Connection, period: Str, opening: Int) {
  for request in ["AMEND {period}", "RESTATE on", "OPENING {opening}", "VALIDATE"] {
    _ = ask(edit desk, request)
  }
}
