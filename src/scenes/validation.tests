// What VALIDATE finds, and explaining its warnings.
import server/scenarios
import ./steps/operator { with_server }
import ./steps/treasurer { enter, expect_refused, log_in, schedule, send }

with scenarios

test "validation separates errors, warnings and flags" {
  with_server(() => {
    log_in("a")
    gifts = ["2026-01-05,ann,90", "2026-02-05,Ann,90", "2026-04-05,ANN,90"]
    enter("a", ["REPORT Q1 0", schedule("contributions", gifts)])
    expect send("a", "VALIDATE") == """
      ERROR outside_period contributions row=3 date=2026-04-05
      FLAG crossed_threshold ann given=270.00
      WARNING 1 undisclosed ann
      OK not_ready errors=1 unexplained=1 closing=270.00
      """
    for number in [0, 2, Int.min_value()] {
      expect_refused("a", ["EXPLAIN {number} why"], :unknown_warning)
    }

    expect_refused("a", ["EXPLAIN 1"], :bad_explanation)
  })
}

test "donors are judged at the end of the period, so a refund may be dated before its gift" {
  with_server(() => {
    log_in("a")
    enter("a", [
      "REPORT Q1 0",
      schedule("contributions", ["2026-03-31,al,5000"]),
      schedule("refunds", ["2026-01-02,al,4000"]),
      schedule("disclosures", ["al,Al Ray,1 Main St,nurse"]),
    ])
    expect send("a", "VALIDATE") == """
      FLAG crossed_threshold al given=5000.00
      OK ready errors=0 unexplained=0 closing=1000.00
      """
  })
}

test "an explanation lasts as long as its warning stays the same" {
  with_server(() => {
    log_in("a")
    enter("a", [
      "REPORT Q1 0",
      schedule("contributions", ["2026-01-05,ann,1001"]),
      "VALIDATE",
      "EXPLAIN 1 Asked twice.",
      "EXPLAIN 2 Only a dollar.",
      schedule("contributions", ["2026-01-04,bo,300", "2026-01-05,ann,5000"]),
    ])
    expect send("a", "VALIDATE") == """
      FLAG crossed_threshold bo given=300.00
      WARNING 1 undisclosed bo
      FLAG crossed_threshold ann given=5000.00
      WARNING 2 undisclosed ann
      EXPLAINED 2 Asked twice.
      WARNING 3 over_limit ann net=5000.00
      OK not_ready errors=0 unexplained=2 closing=5300.00
      """
  })
}

test "a closing balance that couldn't be attested isn't validated, at either end of the range" {
  with_server(() => {
    (sign, cent) = each(
      ("", schedule("contributions", ["2026-01-15,ann,0.01"])),
      ("-", schedule("spending", ["2026-01-15,Dover Print,0.01,signs"])),
    )
    furthest = "{sign}10000000000000000.00"
    log_in("a")
    enter("a", ["REPORT Q1 {furthest}", "VALIDATE", cent])
    expect_refused("a", ["VALIDATE"], :closing_out_of_range)
    expect_refused("a", ["ATTEST 0 Pat"], :not_validated)

    enter("a", ["OPENING {sign}9999999999999999.99"])
    if sign == "-" { enter("a", ["VALIDATE", "EXPLAIN 1 A loan."]) }
    expect send("a", "VALIDATE").ends_with("OK ready errors=0 unexplained=0 closing={furthest}")
    expect send("a", "ATTEST {furthest} Pat").starts_with("RECEIPT Q1 version=1 ")
  })
}
