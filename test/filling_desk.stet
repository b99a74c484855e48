// Fills one data folder through the built server in 2 GB, with a restart before each check. They
// share it on purpose, so that each has less memory to spare than the one before.
import ./client {
  alone, ask, Committee, connect, file_largest, log_in, max_rows, read_reply, run_server, Treasurer,
}

const folder = "data"

fn main() {
  file_a_busy_year_sent_all_at_once()
  read_and_amend_the_largest_report_after_a_restart()
  file_beside_a_hundred_connections()
  file_after_a_committee_uses_up_its_quota()
}

// Like README.md's commands, this sends every request before it reads any reply.
fn file_a_busy_year_sent_all_at_once() {
  var session = "", cash = 0
  for at, month in ["01", "04", "07", "10"] {
    session.add("REPORT Q{at + 1} {cash}\nSCHEDULE contributions\n")
    for row in 0..max_rows { session.add("2026-{month}-01,donor-{row},250\n") }
    session.add("END\nVALIDATE\n")
    for warning in 1..=max_rows {
      session.add("EXPLAIN {warning} {"We have asked. ".repeat(10)}\n")
    }

    cash += 250 * max_rows
    session.add("VALIDATE\nATTEST {cash} Kim\n")
  }

  run_server(folder, _ => {
    var cole = log_in(:cole), lines = List<Text>()
    cole.desk.send("{session}QUIT\n")
    while lines.last() != "OK goodbye, cole" { lines += read_reply(edit cole.desk) }
    if lines.count(line => line.starts_with("RECEIPT ")) != 4 { panic("a quarter wasn't filed") }
  })
}

fn read_and_amend_the_largest_report_after_a_restart() {
  var shown = List<Text>()
  run_server(folder, _ => alone(:boyd, desk => {
    file_largest(edit desk)
    shown = ask(edit desk, "SHOW Q1")
  }))

  run_server(folder, _ => alone(:boyd, desk => {
    for request in ["AMEND Q1", "DRAFT", "VALIDATE", "ATTEST 0 Lou", "AUDIT"] {
      _ = ask(edit desk, request)
    }

    if ask(edit desk, "SHOW Q1 1") != shown { panic("the original changed") }
    if not ask(edit desk, "TOTALS").has("OK donors=20000 cash=0.00") { panic("wrong totals") }
  }))
}

// Boyd opens his largest report on one connection after another, and Dunn still has to get hers in.
fn file_beside_a_hundred_connections() {
  run_server(folder, _ => {
    var dunn = connect(), crowd = List<Treasurer>()
    for _ in 0..100 {
      var other = connect()
      other.desk.send("LOGIN {Committee.boyd.token()}\nAMEND Q1\n")
      {
        for _ in 0..2 { _ = other.desk.read_line(2_048) }
      } catch _ {}  // It doesn't matter here how the server turns him away.

      crowd.push(other)
    }

    _ = ask(edit dunn.desk, "LOGIN {Committee.dunn.token()}")
    file_largest(edit dunn.desk)
    crowd.clear()
  })
}

// Boyd amends his largest report until he's refused, and Eddy still has to get his in.
fn file_after_a_committee_uses_up_its_quota() {
  run_server(folder, _ => alone(:boyd, desk => {
    loop {
      for request in ["AMEND Q1", "VALIDATE"] { _ = ask(edit desk, request) }
      desk.send("ATTEST 0 Lou\n")
      answer = read_reply(edit desk)[0]
      if answer.starts_with("ERR over_quota") { break }
      if not answer.starts_with("RECEIPT") { panic("an amendment got {answer}") }
    }

    // Boyd's refused draft is still open.
    alone(:eddy, file_largest)
  }))
}
