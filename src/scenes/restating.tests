// Restating later reports along with an amendment.
import tasks
import server/scenarios
import ./steps/operator { cut_power_and_restart, with_server }
import ./steps/samples { whole_year }
import ./steps/treasurer {
  effects_of_filing, enter, expect_refused, expect_restated, is_refusal, log_in, schedule, send,
}

with scenarios

// Ann crosses the threshold in Q2, and the year closes at 55.00.
fn file_year(connection: Str) {
  log_in(connection)
  enter(connection, [
    "REPORT Q1 500.00",
    schedule("contributions", ["2026-01-15,ann,75", "2026-02-15,ann,75"]),
    schedule("spending", ["2026-03-01,Dover Print,120,signs"]),
    "VALIDATE",
    "ATTEST 530.00 Pat",
    "REPORT Q2 530.00",
    schedule("contributions", ["2026-04-15,ann,75"]),
    "VALIDATE",
    "EXPLAIN 1 asked in April",
    "VALIDATE",
    "ATTEST 605.00 Pat",
    "REPORT Q3 605.00",
    schedule("contributions", ["2026-07-15,ann,50"]),
    schedule("spending", ["2026-08-01,Dover Print,600,mailers"]),
    "VALIDATE",
    "EXPLAIN 1 asked in July",
    "VALIDATE",
    "ATTEST 55.00 Pat",
    "REPORT Q4 55.00",
    "VALIDATE",
    "ATTEST 55.00 Pat",
  ])
}

test "a bounced gift's whole effect is shown first, and then signed for once" {
  with_server(() => {
    file_year("a")
    third = send("a", "SHOW Q3")
    enter("a", ["AMEND Q1", "RESTATE on", schedule("contributions", ["2026-01-15,ann,75"])])
    expect send("a", "VALIDATE") == """
      DISAGREES Q2 version=1
      WAS Q2 crossed_threshold ann given=225.00
      WAS Q2 undisclosed ann
      NOW Q2 wrong_opening stated=530.00 carried=455.00
      RESTATED Q2 version=2 opening=455.00 closing=530.00
      DISAGREES Q3 version=1
      WAS Q3 above_threshold ann given=275.00
      WAS Q3 undisclosed ann
      NOW Q3 wrong_opening stated=605.00 carried=530.00
      NOW Q3 overdrawn cash=-20.00
      RESTATED Q3 version=2 opening=530.00 closing=-20.00
      WARNING 1 overdrawn cash=-20.00
      DISAGREES Q4 version=1
      NOW Q4 wrong_opening stated=55.00 carried=-20.00
      NOW Q4 overdrawn cash=-20.00
      RESTATED Q4 version=2 opening=-20.00 closing=-20.00
      WARNING 2 overdrawn cash=-20.00
      OK not_ready errors=0 unexplained=2 closing=455.00 restated=3
      """

    enter("a", ["EXPLAIN 1 a check bounced"])
    expect send("a", "VALIDATE").contains(" unexplained=1 ")
    expect_refused("a", ["ATTEST 455.00 Lou"], :unexplained)
    expect send("a", "RECEIPTS").ends_with("OK filings=4")
    enter("a", ["EXPLAIN 2 still owed to the bank", "VALIDATE"])
    expect_restated("a", "455.00", whole_year)

    if each(false, true) { cut_power_and_restart() }
    log_in("b")
    expect send("b", "AUDIT") == "OK disagreeing=0"
    expect send("b", "TOTALS") == "DONOR ann given=200.00 refunded=0.00\nOK donors=1 cash=-20.00"
    expect send("b", "SHOW Q3").contains("overdrawn cash=-20.00\nEXPLAINED 1 a check bounced\n")
    expect send("b", "SHOW Q4")
      .contains("WARNING 1 overdrawn cash=-20.00\nEXPLAINED 1 still owed to the bank\n")
    expect send("b", "SHOW Q3 1") == third
  })
}

test "a restatement keeps its period's explanations, unless it's given another" {
  with_server(() => {
    file_year("a")
    enter("a", ["AMEND Q1", "RESTATE on", "OPENING 600"])
    expect send("a", "VALIDATE") == """
      DISAGREES Q2 version=1
      NOW Q2 wrong_opening stated=530.00 carried=630.00
      RESTATED Q2 version=2 opening=630.00 closing=705.00
      WARNING 1 undisclosed ann
      EXPLAINED 1 asked in April
      DISAGREES Q3 version=1
      NOW Q3 wrong_opening stated=605.00 carried=705.00
      RESTATED Q3 version=2 opening=705.00 closing=155.00
      WARNING 2 undisclosed ann
      EXPLAINED 2 asked in July
      DISAGREES Q4 version=1
      NOW Q4 wrong_opening stated=55.00 carried=155.00
      RESTATED Q4 version=2 opening=155.00 closing=155.00
      OK ready errors=0 unexplained=0 closing=630.00 restated=3
      """

    enter("a", ["EXPLAIN 2 she has moved"])
    expect_refused("a", ["ATTEST 630.00 Lou"], :not_validated)
    enter("a", ["VALIDATE"])
    expect_refused("a", ["ATTEST 155.00 Lou"], :wrong_closing)
    expect_restated("a", "630.00", whole_year)
    expect send("a", "SHOW Q2").contains("EXPLAINED 1 asked in April\n")
    expect send("a", "SHOW Q3").contains(
      "FLAG above_threshold ann given=275.00\nWARNING 1 undisclosed ann\nEXPLAINED 1 she has moved\n"
    )
    expect send("a", "SHOW Q3 1").contains("EXPLAINED 1 asked in July\n")
  })
}

test "each explanation is filed with the warning and the period that its number stood for" {
  with_server(() => {
    file_year("a")
    gifts = schedule("contributions", ["2026-01-15,bo,300", "2026-01-15,ann,1200"])
    enter("a", ["AMEND Q1", "RESTATE on", "OPENING -2000", gifts])

    // Each warning is explained by its own period and words.
    var period = "Q1", count = 0
    for line in send("a", "VALIDATE").lines() {
      [kind, second, ..] = line.split(' ').list() else panic("every line has two words")
      if kind == "RESTATED" { period = second }
      if kind != "WARNING" { continue }
      count += 1
      enter("a", ["EXPLAIN {second} {period} {line.trim_prefix("WARNING {count} ")}"])
    }

    expect count == 4 + 3 + 3 + 1
    enter("a", ["VALIDATE"])
    expect_restated("a", "-620", whole_year)
    for (name, warnings) in [("Q1", 4), ("Q2", 3), ("Q3", 3), ("Q4", 1)] {
      shown = send("a", "SHOW {name}")
      listed = shown.lines().filter(line => line.starts_with("WARNING "))
      expect listed.size == warnings
      for at, line in listed {
        words = line.trim_prefix("WARNING {at + 1} ")
        expect shown.contains("{line}\nEXPLAINED {at + 1} {name} {words}\n")
      }
    }
  })
}

test "an error in a restatement stops the amendment, until restating is turned off" {
  with_server(() => {
    log_in("a")
    enter("a", ["REPORT Q1 100", schedule("contributions", ["2026-01-15,ann,50"])])
    enter("a", ["VALIDATE", "ATTEST 150 Pat"])
    enter("a", ["REPORT Q2 150", schedule("refunds", ["2026-04-15,ann,50"])])
    enter("a", ["VALIDATE", "ATTEST 100 Pat"])
    enter("a", ["AMEND Q1", "RESTATE on", schedule("contributions", [])])
    expect send("a", "VALIDATE") == """
      DISAGREES Q2 version=1
      NOW Q2 wrong_opening stated=150.00 carried=100.00
      NOW Q2 excess_refund ann excess=50.00
      RESTATED Q2 version=2 opening=100.00 closing=50.00
      ERROR excess_refund ann excess=50.00
      OK not_ready errors=1 unexplained=0 closing=100.00 restated=1
      """

    expect_refused("a", ["ATTEST 100.00 Lou"], :has_errors)
    expect send("a", "RESTATE off") == "OK restate=off"
    expect_refused("a", ["ATTEST 100.00 Lou"], :not_validated)
    expect send("a", "VALIDATE") == "OK ready errors=0 unexplained=0 closing=100.00"
    expect send("a", "ATTEST 100.00 Lou").ends_with("\nOK filed disagreeing=1")
    expect send("a", "RECEIPTS").ends_with("OK filings=3")
  })
}

test "RESTATE needs an amendment and on or off, and a restatement has to close in range" {
  with_server(() => {
    log_in("a")
    expect_refused("a", ["RESTATE on"], :no_draft)
    enter("a", ["REPORT Q1 0"])
    expect_refused("a", ["RESTATE on"], :not_amendment)
    enter("a", ["VALIDATE", "ATTEST 0 Pat"])
    enter("a", ["REPORT Q2 0", schedule("contributions", ["2026-04-15,ann,0.01"])])
    enter("a", ["VALIDATE", "ATTEST 0.01 Pat", "AMEND Q1"])
    expect_refused("a", ["RESTATE", "RESTATE yes", "RESTATE on off"], :bad_arguments)
    expect send("a", "restate ON") == "OK restate=on"
    expect send("a", "DRAFT").starts_with("AMEND Q1\nOPENING 0.00\nRESTATE on\n")
    enter("a", ["OPENING 10000000000000000.00"])
    expect_refused("a", ["VALIDATE"], :closing_out_of_range)
    enter("a", ["OPENING 9999999999999999.99"])
    expect send("a", "VALIDATE")
      .contains("RESTATED Q2 version=2 opening=9999999999999999.99 closing=10000000000000000.00\n")
    expect_restated("a", "9999999999999999.99", ["Q1 version=2", "Q2 version=2"])

    enter("a", ["AMEND Q1"])
    expect not send("a", "DRAFT").contains("RESTATE")
  })
}

test "only what disagrees is restated, and only those periods' drafts are superseded" {
  with_server(() => {
    file_year("a")
    disclosed = schedule("disclosures", ["ann,Ann Lee,1 Main St,nurse"])
    enter("a", ["AMEND Q1", "RESTATE on", disclosed])
    expect send("a", "VALIDATE") == """
      DISAGREES Q2 version=1
      WAS Q2 undisclosed ann
      RESTATED Q2 version=2 opening=530.00 closing=605.00
      DISAGREES Q3 version=1
      WAS Q3 undisclosed ann
      RESTATED Q3 version=2 opening=605.00 closing=55.00
      OK ready errors=0 unexplained=0 closing=530.00 restated=2
      """

    for period in ["Q2", "Q4"] {
      log_in(period)
      enter(period, ["AMEND {period}"])
    }

    expect_restated("a", "530.00", whole_year[..3])
    expect_refused("Q2", ["VALIDATE"], :superseded)
    expect send("Q4", "VALIDATE") == "OK ready errors=0 unexplained=0 closing=55.00"
    enter("Q4", ["RESTATE on"])
    expect send("Q4", "VALIDATE") == "OK ready errors=0 unexplained=0 closing=55.00 restated=0"
    expect_restated("Q4", "55.00", ["Q4 version=2"])
  })
}

test "restating catches up with an earlier amendment, and with another session's filing" {
  with_server(() => {
    file_year("a")
    enter("a", ["AMEND Q1", "OPENING 600"])
    expect effects_of_filing("a", "630").ends_with("OK filed disagreeing=3")
    enter("a", ["AMEND Q1", "RESTATE on"])
    expect send("a", "VALIDATE")
      .ends_with("OK ready errors=0 unexplained=0 closing=630.00 restated=3")

    log_in("b")
    enter("b", ["AMEND Q4", "OPENING 155", "VALIDATE", "ATTEST 155 Kim"])
    expect_refused("a", ["ATTEST 630.00 Lou"], :stale_validation)
    expect send("a", "VALIDATE").ends_with(" restated=2")
    expect_restated("a", "630.00", ["Q1 version=3", "Q2 version=2", "Q3 version=2"])
    expect send("a", "RECEIPTS").ends_with("OK filings=9")
    expect send("a", "AUDIT") == "OK disagreeing=0"
  })
}

// Leaves an amendment of Q1 ready to attest at 630.00, with three restatements.
fn prepare_restating(connection: Str) {
  enter(connection, ["AMEND Q1", "RESTATE on", "OPENING 600", "VALIDATE"])
}

test "a restatement has the rows and explanations that another session has filed since" {
  with_server(() => {
    file_year("a")
    prepare_restating("a")
    enter("a", ["EXPLAIN 2 mine for Q3"])

    log_in("b")
    for (period, closing) in [("Q2", "605"), ("Q3", "55")] {
      enter("b", ["AMEND {period}", schedule("disclosures", ["bo,Bo Ray,2 Elm St,cook"])])
      enter("b", ["VALIDATE", "EXPLAIN 1 theirs for {period}", "VALIDATE", "ATTEST {closing} Kim"])
    }

    enter("a", ["VALIDATE"])
    expect_restated("a", "630.00", ["Q1 version=2", "Q2 version=3", "Q3 version=3", "Q4 version=2"])
    for (period, why) in [("Q2", "theirs for Q2"), ("Q3", "mine for Q3")] {
      shown = send("a", "SHOW {period}")
      expect shown.contains("bo,Bo Ray,") and shown.contains("EXPLAINED 1 {why}\n")
    }
  })
}

test "when sessions restate and amend a later period at once, just one of them files" {
  with_server(() => {
    file_year("a")
    for name in ["b", "c"] { log_in(name) }
    for name in ["a", "b"] { prepare_restating(name) }
    enter("c", ["AMEND Q3", "VALIDATE"])
    replies = simulate(only: [], () => {
      tasks.map(
        ["a", "b", "c"],
        name => send(name, "ATTEST {if name == "c" { 55 } else { 630 }} X"),
      )
    })

    expect replies.count(reply => is_refusal(reply, :stale_validation)) == 2
    filings = if replies[2].starts_with("RECEIPT") { 5 } else { 8 }
    expect send("a", "RECEIPTS").ends_with("OK filings={filings}")
    expect send("a", "AUDIT") == "OK disagreeing=0"
  })
}

test "whatever fails, an amendment and its restatements are filed together or not at all" {
  with_server(() => {
    file_year("a")
    originals = send("a", "RECEIPTS")
    prepare_restating("a")
    reply = simulate(() => send("a", "ATTEST 630 Lou"))
    cut_power_and_restart()

    log_in("b")
    expect send("b", "AUDIT") == "OK disagreeing=0"
    receipts = send("b", "RECEIPTS")
    if receipts == originals {
      expect not reply.starts_with("RECEIPT")
      return
    }

    expect not is_refusal(reply, :not_saved)
    expect receipts.ends_with("OK filings=8")
    for line in reply.lines() {
      if line.starts_with("RECEIPT") { expect receipts.contains(line) }
    }

    expect send("b", "SHOW Q3 2").contains("EXPLAINED 1 asked in July\n")
    expect send("b", "TOTALS").ends_with("OK donors=1 cash=155.00")
  })
}
