// The quota, as a treasurer and an operator see it.
import server/scenarios
import ./steps/operator { refused_restart, restart, Setup, with_server }
import ./steps/samples { Dollars, file_first, Quarter }
import ./steps/treasurer { enter, expect_refused, file_empty, is_refusal, log_in, schedule, send }

with scenarios

test "QUOTA counts the committee's filed amendments, and no original or draft" {
  with_server(() => {
    file_first("a")
    enter("a", ["AMEND Q1", "VALIDATE"])
    expect send("a", "quota") == "OK used=0 quota=2000000"
    expect_refused("a", ["QUOTA Q1"], :bad_arguments)
    enter("a", ["ATTEST 250 Pat"])
    expect send("a", "QUOTA") == "OK used=100 quota=2000000"

    enter("a", ["AMEND Q1", schedule("contributions", ["2026-01-05,ann,1"], times: 150)])
    enter("a", ["VALIDATE", "ATTEST 250 Pat"])
    restart(Setup { flags: "--quota 7" })
    log_in("b")
    expect send("b", "QUOTA") == "OK used=250 quota=7"
  })
}

test "the operator sets the quota for one run, and lowering it removes nothing" {
  with_server(Setup { flags: "--quota 100" }, () => {
    file_first("a")
    enter("a", ["AMEND Q1", "VALIDATE", "ATTEST 250 Pat", "AMEND Q1", "VALIDATE"])
    expect_refused("a", ["ATTEST 250 Pat"], :over_quota)

    restart(Setup { flags: each("--quota 101", "--quota 1000000000", "") })
    log_in("b")
    enter("b", ["AMEND Q1", "VALIDATE", "ATTEST 250 Pat"])

    restart(Setup { flags: "--quota 0" })
    log_in("c")
    expect send("c", "RECEIPTS").ends_with("OK filings=3")
    file_empty("c", ["Q2"], balance: 250)
  })
}

test "VALIDATE says when the quota would refuse a draft, and the operator can then raise it" {
  with_server(Setup { flags: "--quota 200" }, () => {
    log_in("a")
    file_empty("a", ["Q1", "Q2"])
    expect send("a", "QUOTA") == "OK used=0 quota=200"
    enter("a", ["AMEND Q1", "OPENING 5", "VALIDATE", "ATTEST 5 Pat"])
    expect send("a", "QUOTA") == "OK used=100 quota=200"
    log_in("other", "boyd")
    expect send("other", "QUOTA") == "OK used=0 quota=200"

    enter("a", ["AMEND Q1", "OPENING 6", "RESTATE on"])
    expect send("a", "VALIDATE") == """
      DISAGREES Q2 version=1
      NOW Q2 wrong_opening stated=0.00 carried=6.00
      RESTATED Q2 version=2 opening=6.00 closing=6.00
      OK over_quota errors=0 unexplained=0 closing=6.00 restated=1
      """
    expect_refused("a", ["ATTEST 6.00 Lou"], :over_quota)
    enter("a", ["RESTATE off"])
    expect send("a", "VALIDATE") == "OK ready errors=0 unexplained=0 closing=6.00"
    enter("a", ["ATTEST 6.00 Lou", "AMEND Q2"])
    expect send("a", "VALIDATE").ends_with("\nOK over_quota errors=1 unexplained=0 closing=0.00")
    expect_refused("a", ["ATTEST 0.00 Lou"], :has_errors)

    restart(Setup { flags: "--quota 201" })
    log_in("b")
    enter("b", ["AMEND Q2", "OPENING 6"])
    expect send("b", "VALIDATE") == "OK ready errors=0 unexplained=0 closing=6.00"
    enter("b", ["ATTEST 6 Lou"])
    expect send("b", "QUOTA") == "OK used=300 quota=201"
    expect send("b", "AUDIT") == "OK disagreeing=0"

    restart(Setup { flags: "--quota 0" })
    log_in("c")
    expect send("c", "RECEIPTS").ends_with("OK filings=5")
    enter("c", ["REPORT Q3 6"])
    expect send("c", "VALIDATE") == "OK ready errors=0 unexplained=0 closing=6.00"
    enter("c", ["ATTEST 6 Lou"])

    restart()
    log_in("d")
    expect send("d", "QUOTA") == "OK used=300 quota=2000000"
  })
}

test "the quota is ATTEST's last refusal, and leaves the draft open" {
  with_server(Setup { flags: "--quota 0" }, () => {
    log_in("a")
    file_empty("a", ["Q1"])
    enter("a", ["AMEND Q1", "OPENING -5"])
    expect send("a", "VALIDATE").ends_with("\nOK over_quota errors=0 unexplained=1 closing=-5.00")
    expect_refused("a", ["ATTEST -5 Lou"], :unexplained)
    enter("a", ["EXPLAIN 1 a fee", "VALIDATE"])
    expect_refused("a", ["ATTEST 0 Lou"], :wrong_closing)
    expect_refused("a", ["ATTEST -5 Lou"], :over_quota)
    expect send("a", "DRAFT").starts_with("AMEND Q1\nOPENING -5.00\n")
  })
}

// Sizes are in steps of 50 lines, so that what's used often lands just on the quota.
type Fifties = Int where 0 <= it <= 3
type Room = Int where 0 <= it <= 16
data Attempt { quarter: Quarter, rows: Fifties, opening: Dollars, restates: Bool }
type Attempts = List<Attempt> where it.size <= 6

test "ATTEST files whatever VALIDATE calls ready, and only the quota makes it say over_quota" (
  room: Room,
  has_one_more: Bool,
  attempts: Attempts,
) {
  quota = 50 * room + Int(has_one_more)
  with_server(Setup { flags: "--quota {quota}" }, () => {
    log_in("a")

    // Every report closes as it opens, so a new opening balance for Q1 upsets all the others.
    var lines = [100, 100, 100], openings = [0, 0, 0], used = 0
    file_empty("a", ["Q1", "Q2", "Q3"])
    for attempt in attempts {
      quarter = attempt.quarter % 3
      opening = if quarter == 0 { attempt.opening } else { openings[0] }
      rows = schedule("disclosures", ["ann,Ann Lee,4 Elm St,nurse"], times: 50 * attempt.rows)
      enter("a", ["AMEND Q{quarter + 1}", "OPENING {opening}", rows])
      if attempt.restates { enter("a", ["RESTATE on"]) }

      // They have to fit as if they were filed one at a time.
      var next_lines = lines, next_openings = openings, next_used = used, fits = true
      next_lines[quarter] = max(50 * attempt.rows, 100)
      for period in quarter..3 {
        if period > quarter and (not attempt.restates or openings[period] == opening) { continue }
        if next_used >= quota { fits = false }
        next_used += next_lines[period]
        next_openings[period] = opening
      }

      verdict = send("a", "VALIDATE").lines().last()?.words().get(1).map(word => copy word)
      answer = send("a", "ATTEST {opening} Pat")
      expect verdict == if fits { "ready" } else { "over_quota" }
      if fits {
        expect answer.starts_with("RECEIPT ")
        (lines, openings, used) = (next_lines, next_openings, next_used)
      } else {
        expect is_refusal(answer, :over_quota)
        enter("a", ["DISCARD"])
      }

      expect send("a", "QUOTA") == "OK used={used} quota={quota}"
    }
  })
}

test "a quota has to be a whole number from 0 to 1,000,000,000" {
  with_server(() => {
    for quota in ["-1", "lots", "1000000001", "1.5", "1e3", "2,000", "''", "", "9".repeat(30)] {
      _ = refused_restart(Setup { flags: "--quota {quota}" })
      restart()
    }
  })
}
