// Restates long histories of 20,000 donors, through the built server in 2 GB: up to the quota,
// beside another committee, and while the server is killed.
import exec
import tasks
import time
import server/listener
import ./client {
  alone, ask, expect_reply, file_gifts, first_day, log_in, max_rows, read_reply, run_server,
  start_server, stop_server, validate_restating,
}

const months = 24
const attest_first_month = "ATTEST {max_rows + 1} Lou"

fn main() {
  run_server("quota", _ => alone(:ames, restate_up_to_quota))
  restate_beside_boyd()
  restate_while_killed()
}

fn restate_up_to_quota(edit desk: listener.Connection) {
  for request in ["REPORT Q1 0", "VALIDATE", "ATTEST 0 Pat"] { _ = ask(edit desk, request) }
  for quarter in 2..=4 {
    file_gifts(edit desk, "Q{quarter}", first_day(quarter), (quarter - 2) * max_rows, max_rows)
  }

  for opening in 1..=33 {
    validate_restating(edit desk, "Q1", opening)
    expect_reply(edit desk, "ATTEST {opening} Lou", "OK filed disagreeing=0 restated=3")
  }

  validate_restating(edit desk, "Q1", 34)
  expect_reply(edit desk, "QUOTA", "OK used={33 * (100 + 3 * max_rows)} quota=2000000")
  expect_reply(
    edit desk,
    "VALIDATE",
    "OK over_quota errors=0 unexplained=0 closing=34.00 restated=3",
  )
  desk.send("ATTEST 34 Lou\n")
  if not read_reply(edit desk)[0].starts_with("ERR over_quota ") {
    panic("the 34th wasn't refused")
  }

  expect_reply(edit desk, "RECEIPTS", "OK filings=136")
  for request in ["RESTATE off", "VALIDATE"] { _ = ask(edit desk, request) }
  expect_reply(edit desk, "ATTEST 34 Lou", "OK filed disagreeing=3")
}

// Months are numbered from 0, and all of them have begun.
fn month_start(month: Int) -> time.Date {
  time.Date.parse("{2024 + month / 12}-{(month % 12 + 1).zero_pad(2)}-01") else panic("it's a date")
}

fn monthly_rulebook() -> Text {
  periods = List.filled_by(months, month => {
    end = month_start(month + 1).plus_days(-1) else panic("it's a date")
    "\{\"name\": \"M{month}\", \"start\": \"{month_start(month)}\", \"end\": \"{end}\"}"
  })

  amounts = `"disclosure_threshold": 200, "contribution_limit": 1000`
  "\{\"election\": \"Monthly\", {amounts}, \"periods\": [{periods.join(", ")}]}"
}

fn file_months(edit desk: listener.Connection) {
  for month in 0..months {
    file_gifts(edit desk, "M{month}", "{month_start(month)}", month * max_rows, max_rows)
  }
}

fn restate_beside_boyd() {
  server = start_server("beside", monthly_rulebook())
  alone(:boyd, boyd => {
    _ = ask(edit boyd, "REPORT M0 5")
    alone(:ames, desk => {
      file_months(edit desk)
      validate_restating(edit desk, "M0", 1)
      desk.send("{attest_first_month}\n")
      desk.flush()
      for request in ["VALIDATE", "ATTEST 5 Kim"] { _ = ask(edit boyd, request) }
      receipts = read_reply(edit desk).count(line => line.starts_with("RECEIPT "))
      if receipts != months { panic("there were {receipts} receipts") }
    })
  })

  stop_server(server)
}

// Each kill comes later in the ATTEST than the one before, until one is too late to stop it.
fn restate_while_killed() {
  var server = start_server("killed", monthly_rulebook()), delay = 0ms
  alone(:ames, file_months)
  loop {
    var treasurer = log_in(:ames)
    validate_restating(edit treasurer.desk, "M0", 1)
    treasurer.desk.send("{attest_first_month}\n")
    treasurer.desk.flush()
    _ = tasks.sleep(delay)
    if exec.stop(server, :kill, 30s) is not :killed(_) { panic("the server wasn't killed") }

    server = start_server("killed", monthly_rulebook())
    filings = alone(:ames, desk => {
      expect_reply(edit desk, "AUDIT", "OK disagreeing=0")
      ask(edit desk, "RECEIPTS").size - 1
    })

    if filings == 2 * months { break }
    if filings != months { panic("a kill after {delay} left {filings} filings") }
    if delay > 30s { panic("the amendment was never filed") }
    delay += delay / 4 + 5ms
  }

  stop_server(server)
}
