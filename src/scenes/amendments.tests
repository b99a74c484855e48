// Amending a report, and the later reports that then disagree.
import tasks
import server/scenarios { set_disk_fault, wait }
import ./steps/operator { cut_power_and_restart, with_server }
import ./steps/samples { file_first, file_three_quarters }
import ./steps/treasurer {
  effects_of_filing, enter, expect_refused, file_empty, is_refusal, log_in, schedule, send,
}

with scenarios

test "an amendment replaces the original in the totals, and the original can still be read" {
  with_server(() => {
    file_first("a")
    original = send("a", "SHOW Q1")
    enter("a", [
      "AMEND Q1",
      schedule("contributions", ["2026-01-05,bo,201"]),
      "VALIDATE",
      "EXPLAIN 1 Asked twice.",
      "VALIDATE",
    ])
    expect send("a", "TOTALS") == "DONOR ann given=150.00 refunded=0.00\nOK donors=1 cash=250.00"
    enter("a", ["ATTEST 301 Pat Quill"])

    cut_power_and_restart()
    log_in("b")
    expect send("b", "TOTALS")
      == "DONOR bo given=201.00 refunded=0.00 flagged\nOK donors=1 cash=301.00"
    expect send("b", "SHOW Q1 1") == original
    expect send("b", "SHOW Q1") == send("b", "SHOW Q1 2")
    expect send("b", "SHOW Q1").contains("WARNING 1 undisclosed bo\nEXPLAINED 1 Asked twice.\n")
    for version in [-1, 0, 3] { expect_refused("b", ["SHOW Q1 {version}"], :not_filed) }
  })
}

test "an amendment keeps the original's explanations, but needs its own validation" {
  with_server(() => {
    log_in("a")
    expect_refused("a", ["AMEND Q1"], :not_filed)
    enter("a", [
      "REPORT Q1 -5",
      "VALIDATE",
      "EXPLAIN 1 A bank fee.",
      "VALIDATE",
      "ATTEST -5 Pat",
      "AMEND Q1",
    ])
    expect_refused("a", ["AMEND Q1"], :draft_open)
    expect_refused("a", ["ATTEST -5 Pat"], :not_validated)
    expect send("a", "VALIDATE").contains("EXPLAINED 1 A bank fee.\nOK ready")
  })
}

test "an amendment keeps each explanation with its own warning" {
  with_server(() => {
    log_in("a")
    enter("a", [
      "REPORT Q1 0",
      schedule("contributions", ["2026-01-15,ann,1200", "2026-01-16,bo,300"]),
      schedule("spending", ["2026-02-01,Dover Print,1600,signs"]),
      "VALIDATE",
    ])
    for number in 1..=4 { enter("a", ["EXPLAIN {number} reason {number}"]) }
    enter("a", ["VALIDATE", "ATTEST -100 Pat", "AMEND Q1"])

    remarks = """
      WARNING 1 overdrawn cash=-100.00
      EXPLAINED 1 reason 1
      FLAG crossed_threshold ann given=1200.00
      WARNING 2 undisclosed ann
      EXPLAINED 2 reason 2
      WARNING 3 over_limit ann net=1200.00
      EXPLAINED 3 reason 3
      FLAG crossed_threshold bo given=300.00
      WARNING 4 undisclosed bo
      EXPLAINED 4 reason 4
      """
    expect send("a", "VALIDATE") == "{remarks}\nOK ready errors=0 unexplained=0 closing=-100.00"
    enter("a", ["ATTEST -100 Pat"])
    expect send("a", "SHOW Q1 2").contains("END\n{remarks}\nRECEIPT Q1 version=2 ")
  })
}

test "an amendment by another session makes a validation stale" {
  with_server(() => {
    file_first("a")
    enter("a", ["REPORT Q2 250", "VALIDATE"])
    log_in("b")
    enter("b", ["AMEND Q1", "OPENING 0", "VALIDATE", "ATTEST 150 Pat Quill"])
    expect_refused("a", ["ATTEST 250 Pat Quill"], :stale_validation)
    expect send("a", "VALIDATE").starts_with("ERROR wrong_opening stated=250.00 carried=150.00")
  })
}

test "an amendment lists the later reports that disagree, until each is amended in turn" {
  with_server(() => {
    file_three_quarters("a")
    enter("a", ["AMEND Q1", "OPENING 90"])
    expect effects_of_filing("a", "240") == """
      DISAGREES Q2 version=1
      NOW Q2 wrong_opening stated=250.00 carried=240.00
      DISAGREES Q3 version=1
      NOW Q3 wrong_opening stated=250.00 carried=240.00
      OK filed disagreeing=2
      """

    enter("a", ["AMEND Q2", "OPENING 240"])
    expect effects_of_filing("a", "240").starts_with("DISAGREES Q3")
    expect send("a", "AUDIT").starts_with("DISAGREES Q3")
    enter("a", ["AMEND Q3", "OPENING 240"])
    expect effects_of_filing("a", "280") == "OK filed disagreeing=0"
    expect send("a", "AUDIT") == "OK disagreeing=0"
  })
}

test "an amendment that leaves the cash alone can still take a donor over the threshold later" {
  with_server(() => {
    file_three_quarters("a")
    enter("a", ["AMEND Q1", "OPENING 80", schedule("contributions", ["2026-01-05,ann,170"])])
    expect effects_of_filing("a", "250") == """
      DISAGREES Q3 version=1
      NOW Q3 crossed_threshold ann given=210.00
      NOW Q3 undisclosed ann
      OK filed disagreeing=1
      """

    enter("a", ["AMEND Q3", schedule("disclosures", ["ann,Ann Lee,4 Elm St,nurse"])])
    expect effects_of_filing("a", "290") == "OK filed disagreeing=0"
    enter("a", ["AMEND Q1", schedule("contributions", ["2026-01-05,bo,170"])])
    expect effects_of_filing("a", "250") == """
      DISAGREES Q3 version=2
      WAS Q3 crossed_threshold ann given=210.00
      OK filed disagreeing=1
      """
  })
}

test "an amendment that removes a gift shows in the later refund, flags and totals" {
  with_server(() => {
    log_in("a")
    enter("a", [
      "REPORT Q1 0",
      schedule("contributions", ["2026-01-05,bo,50", "2026-01-05,ann,250"]),
      schedule("disclosures", ["ann,Ann Lee,4 Elm St,nurse"]),
      "VALIDATE",
      "ATTEST 300 Pat",
      "REPORT Q2 300",
      schedule("contributions", ["2026-04-05,ann,10"]),
      schedule("refunds", ["2026-04-05,bo,20"]),
      "VALIDATE",
      "ATTEST 290 Pat",
    ])
    enter("a", ["AMEND Q1", "OPENING 110", schedule("contributions", ["2026-01-05,ann,190"])])
    expect effects_of_filing("a", "300") == """
      DISAGREES Q2 version=1
      WAS Q2 above_threshold ann given=260.00
      NOW Q2 excess_refund bo excess=20.00
      OK filed disagreeing=1
      """
    expect send("a", "TOTALS") == """
      DONOR ann given=200.00 refunded=0.00
      DONOR bo given=0.00 refunded=20.00
      OK donors=2 cash=290.00
      """
  })
}

test "an amendment can take a later period's cash out of range, which can't then be validated" {
  with_server(() => {
    log_in("a")
    file_empty("a", ["Q1"])
    enter("a", ["REPORT Q2 0", schedule("contributions", ["2026-04-15,ann,0.01"])])
    enter("a", ["VALIDATE", "ATTEST 0.01 Pat"])

    furthest = "10000000000000000.00"
    enter("a", ["AMEND Q1", "OPENING {furthest}"])
    expect send("a", "VALIDATE") == "OK ready errors=0 unexplained=0 closing={furthest}"
    expect effects_of_filing("a", furthest) == """
      DISAGREES Q2 version=1
      NOW Q2 wrong_opening stated=0.00 carried=10000000000000000.00
      OK filed disagreeing=1
      """
    expect send("a", "TOTALS").ends_with("\nOK donors=1 cash=10000000000000000.01")
    enter("a", ["AMEND Q2", "OPENING {furthest}"])
    expect_refused("a", ["VALIDATE"], :closing_out_of_range)
  })
}

test "a report that's filed during an amendment is either refused or listed" {
  with_server(() => {
    file_first("a")
    enter("a", ["REPORT Q2 250", "VALIDATE"])
    log_in("b")
    enter("b", ["AMEND Q1", "OPENING 0", "VALIDATE"])
    (second, amended) = simulate(
      only: [],
      () => tasks.all(() => send("a", "ATTEST 250 Pat"), () => send("b", "ATTEST 150 Lou")),
    )
    if amended.starts_with("RECEIPT") {
      expect is_refusal(second, :stale_validation)
    } else {
      expect is_refusal(amended, :stale_validation)
      expect effects_of_filing("b", "150").starts_with("DISAGREES Q2")
    }
  })
}

// Leaves an amendment of Q1 ready to attest, which moves Ann's gifts to Bo and closes at 301.00.
fn prepare_amendment(connection: Str) {
  enter(connection, [
    "AMEND Q1",
    schedule("contributions", ["2026-01-05,bo,201"]),
    "VALIDATE",
    "EXPLAIN 1 Asked twice.",
    "VALIDATE",
  ])
}

// All that a committee can read of a history that has the first two quarters.
fn read_back(connection: Str) -> List<Text> {
  ["SHOW Q1", "TOTALS", "AUDIT", "RECEIPTS"].map(request => send(connection, request))
}

test "whatever fails, an amendment counts wholly or not at all, and the original is kept" {
  with_server(() => {
    file_first("a")
    file_empty("a", ["Q2"], balance: 250)
    (original, second) = (send("a", "SHOW Q1"), send("a", "SHOW Q2"))
    unamended = read_back("a")
    prepare_amendment("a")
    reply = simulate(() => send("a", "ATTEST 301 Pat Quill"))
    cut_power_and_restart()

    log_in("b")
    expect send("b", "SHOW Q1 1") == original and send("b", "SHOW Q2") == second
    shown = send("b", "SHOW Q1 2")
    if is_refusal(shown, :not_filed) {
      expect not reply.starts_with("RECEIPT")
      expect read_back("b") == unamended
      return
    }

    expect not is_refusal(reply, :not_saved)
    receipt = send("b", "RECEIPTS").lines()[1]
    expect receipt.starts_with("RECEIPT Q1 version=2 ")
    expect shown == """
      REPORT Q1 100.00
      SCHEDULE contributions
      2026-01-05,bo,201.00
      END
      FLAG crossed_threshold bo given=201.00
      WARNING 1 undisclosed bo
      EXPLAINED 1 Asked twice.
      {receipt}
      OK opening=100.00 raised=201.00 refunded=0.00 spent=0.00 closing=301.00
      """
    expect send("b", "SHOW Q1") == shown
    expect send("b", "TOTALS")
      == "DONOR bo given=201.00 refunded=0.00 flagged\nOK donors=1 cash=301.00"

    // A treasurer who lost the reply can still learn which reports it would have listed.
    upset = "DISAGREES Q2 version=1\nNOW Q2 wrong_opening stated=250.00 carried=301.00"
    expect send("b", "AUDIT") == "{upset}\nOK disagreeing=1"
    if reply.starts_with("RECEIPT") { expect reply == "{receipt}\n{upset}\nOK filed disagreeing=1" }
  })
}

test "an amendment that's attested again after a failure is filed once, and then kept" {
  with_server(() => {
    file_first("a")
    prepare_amendment("a")
    is_full = each(true, false)
    set_disk_fault(if is_full { :full } else { :error })
    expect_refused("a", ["ATTEST 301 Pat Quill"], if is_full { :not_saved } else { :unconfirmed })
    set_disk_fault(:ok)
    wait(1m)
    retried = send("a", "ATTEST 301 Pat Quill")
    expect retried.starts_with("RECEIPT Q1 version=2 ")
    cut_power_and_restart()

    log_in("b")
    expect send("b", "RECEIPTS").lines()[1..] == [retried.lines()[0], "OK filings=2"]
  })
}

test "when several sessions amend one period at once, just one amendment is filed" {
  with_server(() => {
    file_first("a")
    for name in ["b", "c"] { log_in(name) }
    for name in ["a", "b", "c"] { prepare_amendment(name) }
    replies =
      simulate(only: [], () => tasks.map(["a", "b", "c"], name => send(name, "ATTEST 301 {name}")))
    [filed] = replies.filter(reply => reply.starts_with("RECEIPT")) else panic("got {replies}")
    expect replies.count(reply => is_refusal(reply, :stale_validation)) == 2
    expect send("a", "RECEIPTS").lines()[1..] == [filed.lines()[0], "OK filings=2"]
  })
}
