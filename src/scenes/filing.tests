// Attesting an original, through races and faults too.
import tasks
import server/scenarios { set_disk_fault }
import ../refusal { Refusal }
import ./steps/operator { cut_power_and_restart, with_server }
import ./steps/samples { file_first, prepare_first }
import ./steps/treasurer { enter, expect_refused, is_refusal, log_in, schedule, send }

with scenarios

test "attesting gives a receipt, after a validation that follows the last edit" {
  with_server(() => {
    prepare_first("a")
    enter("a", ["OPENING 0"])
    expect_refused("a", ["ATTEST 150 Pat Quill"], :not_validated)
    enter("a", ["VALIDATE"])
    reply = send("a", "ATTEST 150 Pat Quill")
    receipt = reply.lines()[0]
    expect receipt.starts_with("RECEIPT Q1 version=1 id=") and receipt.ends_with("Z by=Pat Quill")
    expect_refused("a", ["ATTEST 150 Pat Quill"], :no_draft)
    expect send("a", "RECEIPTS") == "{receipt}\nOK filings=1"
  })
}

test "periods are filed in order, and each is checked against those before it" {
  with_server(() => {
    file_first("a")
    expect_refused("a", ["REPORT Q1 0"], :already_filed)
    expect_refused("a", ["REPORT Q3 250"], :earlier_missing)
    enter("a", ["REPORT Q2 200", schedule("contributions", ["2026-04-05,ann,75"])])
    expect send("a", "VALIDATE") == """
      ERROR wrong_opening stated=200.00 carried=250.00
      FLAG crossed_threshold ann given=225.00
      WARNING 1 undisclosed ann
      OK not_ready errors=1 unexplained=1 closing=275.00
      """
  })
}

test "when several sessions attest one period at once, just one report is filed" {
  with_server(() => {
    for name in ["a", "b", "c"] { prepare_first(name) }
    replies =
      simulate(only: [], () => tasks.map(["a", "b", "c"], name => send(name, "ATTEST 250 {name}")))
    expect replies.count(reply => reply.starts_with("RECEIPT")) == 1
    expect replies.count(reply => is_refusal(reply, :stale_validation)) == 2
    expect ["a", "b", "c"].count(name => is_refusal(send(name, "VALIDATE"), :superseded)) == 2
  })
}

test "a report that can't be saved stays open, and can be attested later" {
  with_server(() => {
    prepare_first("a")
    set_disk_fault(:full)
    expect_refused("a", ["ATTEST 250 Pat Quill"], :not_saved)
    expect send("a", "RECEIPTS") == "OK filings=0"
    set_disk_fault(:ok)
    enter("a", ["ATTEST 250 Pat Quill"])
  })
}

test "whatever fails, a report is filed whole or not at all, and one with a receipt is kept" {
  with_server(() => {
    prepare_first("a")
    drafted = send("a", "DRAFT")
    reply = simulate(() => send("a", "ATTEST 250 Pat Quill"))
    cut_power_and_restart()

    log_in("b")
    shown = send("b", "SHOW Q1")
    if reply.starts_with("RECEIPT") { expect shown.contains(reply.lines()[0]) }
    if is_refusal(reply, :not_saved) { expect is_refusal(shown, :not_filed) }
    if not is_refusal(shown, :not_filed) {
      expect shown.lines().filter(line => not line.starts_with("RECEIPT")) == drafted.lines()
    }
  })
}

test "a filing is shown just as it was sent, with every schedule and remark" {
  with_server(() => {
    log_in("a")
    sent = """
      REPORT Q1 -1500.00
      SCHEDULE contributions
      2026-03-05,cy,1100.25
      2026-01-05,ann,201.00
      2026-01-05,ann,201.00
      END
      SCHEDULE refunds
      2026-02-01,cy,0.25
      END
      SCHEDULE spending
      2026-02-01,"Café ""Luz"", Inc.",30.00,END
      END
      SCHEDULE disclosures
      cy,Cy Poe,"4 Elm St, Dover",nurse
      END
      """
    enter("a", [sent, "VALIDATE", "EXPLAIN 1 A loan.", "EXPLAIN 3 No reply.", "EXPLAIN 2 A slip."])
    enter("a", ["VALIDATE"])
    receipt = send("a", "ATTEST -28 Zoë Quill").lines()[0]
    expect receipt.ends_with(" by=Zoë Quill")
    cut_power_and_restart()

    log_in("b")
    expect send("b", "SHOW Q1") == """
      {sent}
      WARNING 1 overdrawn cash=-28.00
      EXPLAINED 1 A loan.
      FLAG crossed_threshold cy given=1100.25
      WARNING 2 over_limit cy net=1100.00
      EXPLAINED 2 A slip.
      FLAG crossed_threshold ann given=402.00
      WARNING 3 undisclosed ann
      EXPLAINED 3 No reply.
      {receipt}
      OK opening=-1500.00 raised=1502.25 refunded=0.25 spent=30.00 closing=-28.00
      """
  })
}

test "a refused ATTEST files nothing, and leaves the draft as it was" {
  with_server(() => {
    prepare_first("a")
    drafted = send("a", "DRAFT")
    too_long = "ATTEST 250 {"x".repeat(2_048)}"
    (request, why) = each(
      ("ATTEST 250.01 Pat", Refusal.wrong_closing),
      ("ATTEST Pat", Refusal.bad_balance),
      ("ATTEST 250", Refusal.bad_text),
      ("ATTEST 250 Pat\rOK", Refusal.bad_text),
      (too_long[..], Refusal.line_too_long),
    )
    expect_refused("a", [request], why)
    expect send("a", "RECEIPTS") == "OK filings=0" and send("a", "DRAFT") == drafted
    enter("a", ["ATTEST 250 Pat"])
  })
}

test "text that says nothing can't explain, disclose or sign" {
  with_server(() => {
    log_in("a")
    enter("a", ["REPORT Q1 0", schedule("contributions", ["2026-01-15,ann,300"]), "VALIDATE"])
    for text in ["\u{200b}", "."] { expect_refused("a", ["EXPLAIN 1 {text}"], :bad_explanation) }

    refusal = send("a", schedule("disclosures", ["ann,Ann Lee,1 Main St,-"]))
    expect refusal.starts_with("ERR bad_text row 1: ") and refusal.contains("a letter or digit")
    enter("a", [schedule("disclosures", ["ann,李明,12,nurse"])])
    expect send("a", "VALIDATE").contains("OK ready")
    expect_refused("a", ["ATTEST 300.00 \u{200b}"], :bad_text)
    expect send("a", "ATTEST 300.00 李明").starts_with("RECEIPT Q1 version=1 ")
  })
}
