// Runs the built server on real sockets, with the demo's session, a busy year that's sent all at
// once, and the largest report that the limits allow, which has to be readable after a restart.
// Last, one committee tries to use up the memory, by connecting and by amending, while others file.
import server/listener
import ./client {
  ask, Committee, connect, file_largest, log_in, max_rows, read_reply, run_server, Treasurer,
}

const demo: Str = embed "../demo/session.txt"

fn main() {
  with_server(play_demo)
  with_server(play_busy_year)

  var shown = List<Text>()
  with_server(desk => {
    _ = ask(edit desk, "LOGIN {Committee.boyd.token()}")
    file_largest(edit desk)
    shown = ask(edit desk, "SHOW Q1")
  })

  with_server(desk => {
    for request in [
      "LOGIN {Committee.boyd.token()}",
      "AMEND Q1",
      "DRAFT",
      "VALIDATE",
      "ATTEST 0 Lou",
      "AUDIT",
    ] {
      _ = ask(edit desk, request)
    }

    if ask(edit desk, "SHOW Q1 1") != shown { panic("the original changed") }
    if not ask(edit desk, "TOTALS").has("OK donors=20000 cash=0.00") { panic("wrong totals") }
  })

  with_server(file_in_a_crowd)
  with_server(file_after_amendments)
}

fn with_server<E>(talk: fn(edit listener.Connection) fails E) {
  run_server("data", _ => {
    var treasurer = connect()
    talk(edit treasurer.desk)
  })
}

fn play_demo(edit desk: listener.Connection) {
  desk.send(demo)
  var lines = List<Text>()
  while not lines.has("OK goodbye, ames") { lines += read_reply(edit desk) }
  for expected in [
    "FLAG crossed_threshold ann-lee given=225.00",
    "DISAGREES Q2 version=1",
    "OK donors=1 cash=530.00",
    "RESTATED Q2 version=2 opening=455.00 closing=530.00",
    "OK filed disagreeing=0 restated=1",
  ] {
    if not lines.has(expected) { panic("the demo didn't print {expected}") }
  }
}

// Like README.md's command for the demo, this sends every request before it reads any reply.
fn play_busy_year(edit desk: listener.Connection) {
  var session = "LOGIN {Committee.cole.token()}\n", cash = 0
  for at, month in ["01", "04", "07", "10"] {
    session.add("REPORT Q{at + 1} {cash}\nSCHEDULE contributions\n")
    for row in 0..max_rows { session.add("2026-{month}-01,donor-{row},250\n") }
    session.add("END\nVALIDATE\n")
    for warning in 1..=max_rows {
      session.add("EXPLAIN {warning} {"We have asked. ".repeat(10)}\n")
    }

    cash += 250 * max_rows
    session.add("VALIDATE\nATTEST {cash} Kim\n")
  }

  desk.send("{session}QUIT\n")
  var lines = List<Text>()
  while lines.last() != "OK goodbye, cole" { lines += read_reply(edit desk) }
  if lines.count(line => line.starts_with("RECEIPT ")) != 4 { panic("a quarter wasn't filed") }
}

// Boyd opens his largest report on one connection after another, and Dunn still has to get hers in.
fn file_in_a_crowd(edit desk: listener.Connection) {
  var crowd = List<Treasurer>()
  for _ in 0..100 {
    var other = connect()
    other.desk.send("LOGIN {Committee.boyd.token()}\nAMEND Q1\n")
    {
      for _ in 0..2 { _ = other.desk.read_line(2_048) }
    } catch _ {}  // It doesn't matter here how the server turns him away.

    crowd.push(other)
  }

  _ = ask(edit desk, "LOGIN {Committee.dunn.token()}")
  file_largest(edit desk)
  crowd.clear()
}

// Boyd amends his largest report until he's refused, and Eddy still has to get his in.
fn file_after_amendments(edit desk: listener.Connection) {
  var boyd = log_in(:boyd)
  loop {
    for request in ["AMEND Q1", "VALIDATE"] { _ = ask(edit boyd.desk, request) }
    boyd.desk.send("ATTEST 0 Lou\n")
    answer = read_reply(edit boyd.desk)[0]
    if answer.starts_with("ERR over_quota") { break }
    if not answer.starts_with("RECEIPT") { panic("an amendment got {answer}") }
  }

  _ = ask(edit desk, "LOGIN {Committee.eddy.token()}")
  file_largest(edit desk)
}
