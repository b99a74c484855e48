// These tests run the real main on a simulated network, disk and clock.
import tasks
import server/scenarios { close, wait }
import ./helpers { sample_rulebook }
import ./scenes/steps/operator {
  committees, cut_power_and_restart, refused_restart, restart, Setup, with_server,
}
import ./scenes/steps/samples {
  Dollars, file_first, file_three_quarters, prepare_first, Quarter, RowCount, whole_year,
}
import ./scenes/steps/treasurer {
  enter, expect_refused, expect_restated, file_empty, is_refusal, log_in, saved_draft, schedule,
  send,
}

with scenarios

// ## Filing

test "a committee sees nothing of another's, and doesn't make its validation stale" {
  with_server(() => {
    log_in("b", "boyd")
    enter("b", ["REPORT Q1 0", "VALIDATE"])
    file_first("a")
    expect send("b", "RECEIPTS") == "OK filings=0"
    expect_refused("b", ["SHOW Q1"], :not_filed)
    expect send("b", "TOTALS") == "OK donors=0"
    enter("b", ["ATTEST 0 Lou Marsh"])
  })
}

// ## Renaming a donor

test "a rename joins two spellings, and needs another validation" {
  with_server(() => {
    log_in("a")
    enter("a", [
      "REPORT Q1 0",
      schedule("contributions", [
        "2026-01-15,ann-lee,150", "2026-02-15,ann-le,100", "2026-03-15,bo,20",
      ]),
    ])
    expect send("a", "VALIDATE") == "OK ready errors=0 unexplained=0 closing=270.00"
    expect send("a", "RENAME ann-le ann-lee") == "OK renamed rows=1"
    expect_refused("a", ["ATTEST 270.00 Lou"], :not_validated)
    expect saved_draft("a") == """
      REPORT Q1 0.00
      SCHEDULE contributions
      2026-01-15,ann-lee,150.00
      2026-02-15,ann-lee,100.00
      2026-03-15,bo,20.00
      END
      """
    expect send("a", "VALIDATE") == """
      FLAG crossed_threshold ann-lee given=250.00
      WARNING 1 undisclosed ann-lee
      OK not_ready errors=0 unexplained=1 closing=270.00
      """
  })
}

test "a rename changes whole ids in every schedule, and no other text" {
  with_server(() => {
    log_in("a")
    enter("a", [
      "REPORT Q1 0",
      schedule("contributions", ["2026-01-15,cy,300", "2026-01-16,cyd,10"]),
      schedule("refunds", ["2026-02-01,cy,50"]),
      schedule("spending", ["2026-03-01,cy,40,cy"]),
      schedule("disclosures", ["cy,cy,1 Main St,nurse"]),
    ])
    expect send("a", "rename CY Cy-Park") == "OK renamed rows=3"
    expect send("a", "DRAFT") == """
      REPORT Q1 0.00
      SCHEDULE contributions
      2026-01-15,cy-park,300.00
      2026-01-16,cyd,10.00
      END
      SCHEDULE refunds
      2026-02-01,cy-park,50.00
      END
      SCHEDULE spending
      2026-03-01,cy,40.00,cy
      END
      SCHEDULE disclosures
      cy-park,cy,1 Main St,nurse
      END
      OK opening=0.00 raised=310.00 refunded=50.00 spent=40.00 closing=220.00
      """
  })
}

test "one row of any schedule is enough to rename, and rows that become alike aren't merged" {
  with_server(() => {
    (kind, row) = each(
      ("contributions", "2026-01-15,_,5.00"),
      ("refunds", "2026-01-15,_,5.00"),
      ("disclosures", "_,Bo Ray,1 Main St,nurse"),
    )
    (wrong, right) = (row.replace("_", "bo"), row.replace("_", "bob"))
    log_in("a")
    enter("a", ["REPORT Q1 0", schedule(kind, [right, wrong])])
    expect send("a", "RENAME  bo  bob ") == "OK renamed rows=1"
    expect saved_draft("a") == "REPORT Q1 0.00\n{schedule(kind, [right, right])}"
  })
}

test "a rename in an amendment can upset a later report" {
  with_server(() => {
    log_in("a")
    enter("a", [
      "REPORT Q1 0",
      schedule("contributions", ["2026-01-15,ann-le,150"]),
      "VALIDATE",
      "ATTEST 150 Pat",
    ])
    enter("a", ["REPORT Q2 150", schedule("contributions", ["2026-04-15,ann-lee,100"])])

    // The old id is on file, but not in this draft.
    expect_refused("a", ["RENAME ann-le ann-lee"], :unknown_donor)
    enter("a", ["VALIDATE", "ATTEST 250 Pat", "AMEND Q1", "RESTATE on", "RENAME ann-le ann-lee"])
    expect send("a", "VALIDATE") == """
      DISAGREES Q2 version=1
      NOW Q2 crossed_threshold ann-lee given=250.00
      NOW Q2 undisclosed ann-lee
      RESTATED Q2 version=2 opening=150.00 closing=250.00
      WARNING 1 undisclosed ann-lee
      OK not_ready errors=0 unexplained=1 closing=150.00 restated=1
      """
  })
}

test "explanations follow a renamed donor, and so do the numbers of their warnings" {
  with_server(() => {
    log_in("a")
    enter("a", [
      "REPORT Q1 0",
      schedule("contributions", ["2026-01-15,di,1200", "2026-01-16,ed,300"]),
      "VALIDATE",
    ])

    // It makes no difference how many of them are written before the rename.
    answers = [
      "EXPLAIN 1 asked in March",
      "EXPLAIN 2 a refund is on its way",
      "EXPLAIN 3 he is abroad",
    ]
    early = each(0..=3)
    enter("a", answers[..early])
    expect send("a", "RENAME di dinah") == "OK renamed rows=1"
    enter("a", answers[early..])
    expect send("a", "VALIDATE") == """
      FLAG crossed_threshold dinah given=1200.00
      WARNING 1 undisclosed dinah
      EXPLAINED 1 asked in March
      WARNING 2 over_limit dinah net=1200.00
      EXPLAINED 2 a refund is on its way
      FLAG crossed_threshold ed given=300.00
      WARNING 3 undisclosed ed
      EXPLAINED 3 he is abroad
      OK ready errors=0 unexplained=0 closing=1500.00
      """
  })
}

test "an amendment's filed explanation follows a rename, and the original keeps the old id" {
  with_server(() => {
    log_in("a")
    enter("a", ["REPORT Q1 0", schedule("contributions", ["2026-01-15,gil,250"]), "VALIDATE"])
    enter("a", ["EXPLAIN 1 asked in March", "VALIDATE", "ATTEST 250 Pat"])
    original = send("a", "SHOW Q1 1")
    enter("a", ["AMEND Q1", "RENAME gil gill"])
    expect send("a", "VALIDATE") == """
      FLAG crossed_threshold gill given=250.00
      WARNING 1 undisclosed gill
      EXPLAINED 1 asked in March
      OK ready errors=0 unexplained=0 closing=250.00
      """
    expect send("a", "ATTEST 250.00 Lou").starts_with("RECEIPT Q1 version=2 ")

    if each(false, true) { cut_power_and_restart() }
    log_in("b")
    expect send("b", "TOTALS")
      == "DONOR gill given=250.00 refunded=0.00 flagged\nOK donors=1 cash=250.00"
    expect send("b", "SHOW Q1 1") == original
  })
}

test "joined ids keep the new one's explanation, or else the old one's, unless the amount changes" {
  with_server(() => {
    log_in("a")
    enter("a", [
      "REPORT Q1 0",
      schedule("contributions", ["2026-01-15,di,1200", "2026-01-16,dinah,300"]),
      "VALIDATE",
    ])
    enter("a", ["EXPLAIN 1 for di", "EXPLAIN 2 a refund is on its way"])
    has_own = each(true, false)
    if has_own { enter("a", ["EXPLAIN 3 for dinah"]) }
    enter("a", ["RENAME di dinah"])
    expect send("a", "VALIDATE") == """
      FLAG crossed_threshold dinah given=1500.00
      WARNING 1 undisclosed dinah
      EXPLAINED 1 {if has_own { "for dinah" } else { "for di" }}
      WARNING 2 over_limit dinah net=1500.00
      OK not_ready errors=0 unexplained=1 closing=1500.00
      """
  })
}

test "once ids are joined, both their numbers stand for the one warning, until it's validated" {
  with_server(() => {
    log_in("a")
    gifts = schedule("contributions", ["2026-01-15,di,300", "2026-01-16,ed,300"])
    enter("a", ["REPORT Q1 0", gifts, "VALIDATE"])
    enter("a", ["RENAME di ed", "EXPLAIN 2 first", "EXPLAIN 1 second"])
    expect send("a", "VALIDATE") == """
      FLAG crossed_threshold ed given=600.00
      WARNING 1 undisclosed ed
      EXPLAINED 1 second
      OK ready errors=0 unexplained=0 closing=600.00
      """
    expect_refused("a", ["EXPLAIN 2 third"], :unknown_warning)
  })
}

test "if both ids have an explanation, the new one's is kept just if it has a gift" {
  with_server(() => {
    log_in("a")
    both = ["2026-01-15,di,300", "2026-01-16,ed,300"]
    enter("a", ["REPORT Q1 0", schedule("contributions", both), "VALIDATE"])
    enter("a", ["EXPLAIN 1 about di", "EXPLAIN 2 about ed"])
    (edits, given, kept) = each(
      ("{schedule("contributions", both[..1])}\nRENAME di ed", 300, "di"),
      ("{schedule("contributions", both[..1])}\nVALIDATE\nRENAME di ed", 300, "di"),
      ("RENAME di ed", 600, "ed"),
      ("{schedule("contributions", ["2026-01-16,edd,300"])}\nRENAME edd ed", 300, "ed"),
    )
    enter("a", [edits])
    remarks = """
      FLAG crossed_threshold ed given={given}.00
      WARNING 1 undisclosed ed
      EXPLAINED 1 about {kept}
      """
    expect send("a", "VALIDATE") == "{remarks}\nOK ready errors=0 unexplained=0 closing={given}.00"
    enter("a", ["ATTEST {given} Lou"])
    expect send("a", "SHOW Q1").contains("END\n{remarks}\nRECEIPT ")
  })
}

test "a refund or a disclosure isn't a gift, so the old id's explanation still wins" {
  with_server(() => {
    log_in("a")
    gifts = ["2026-01-15,di,1200", "2026-01-16,ed,1200"]
    enter("a", ["REPORT Q1 0", schedule("contributions", gifts), "VALIDATE"])
    enter("a", ["EXPLAIN 2 about di", "EXPLAIN 4 about ed"])
    enter("a", [
      schedule("contributions", [gifts[0], "2026-01-17,di,5"]),
      schedule("refunds", ["2026-02-01,ed,5"]),
      schedule("disclosures", ["ed,Ed Ray,1 Main St,nurse"]),
      "RENAME di ed",
    ])
    expect send("a", "VALIDATE")
      .contains("over_limit ed net=1200.00\nEXPLAINED 1 about di\nOK ready")
  })
}

test "two donors' ids can be swapped, and each keeps their own explanation" {
  with_server(() => {
    log_in("a")
    enter("a", [
      "REPORT Q1 0",
      schedule("contributions", ["2026-01-15,di,300", "2026-01-16,ed,400"]),
      "VALIDATE",
    ])
    enter("a", ["EXPLAIN 1 gave 300", "EXPLAIN 2 gave 400"])
    enter("a", ["RENAME di spare", "RENAME ed di", "RENAME spare ed"])
    expect send("a", "VALIDATE") == """
      FLAG crossed_threshold ed given=300.00
      WARNING 1 undisclosed ed
      EXPLAINED 1 gave 300
      FLAG crossed_threshold di given=400.00
      WARNING 2 undisclosed di
      EXPLAINED 2 gave 400
      OK ready errors=0 unexplained=0 closing=700.00
      """
  })
}

test "a restatement keeps its ids, and its explanations stay with the warnings they were for" {
  with_server(() => {
    log_in("a")
    enter("a", [
      "REPORT Q1 0",
      schedule("contributions", ["2026-01-15,gil,150"]),
      "VALIDATE",
      "ATTEST 150 Pat",
    ])
    enter("a", [
      "REPORT Q2 150",
      schedule("contributions", ["2026-04-15,gil,300", "2026-04-16,gill,100"]),
    ])
    enter("a", ["VALIDATE", "EXPLAIN 1 as filed", "VALIDATE", "ATTEST 550 Pat"])
    enter("a", ["AMEND Q1", "RESTATE on", "OPENING 1", "VALIDATE"])
    requests = ["EXPLAIN 1 asked gil again", "RENAME gil gill"]
    enter("a", if each(true, false) { requests[..] } else { requests.reversed()[..] })
    expect send("a", "VALIDATE").ends_with("""
      RESTATED Q2 version=2 opening=151.00 closing=551.00
      WARNING 1 undisclosed gil
      EXPLAINED 1 asked gil again
      WARNING 2 undisclosed gill
      OK not_ready errors=0 unexplained=1 closing=151.00 restated=1
      """)

    enter("a", ["EXPLAIN 2 asked gill", "VALIDATE", "ATTEST 151 Lou"])
    expect send("a", "SHOW Q2 2").contains("2026-04-15,gil,300.00\n2026-04-16,gill,100.00\n")
  })
}

test "a rename says which of the committee's other reports still have the old id" {
  with_server(() => {
    log_in("b", "boyd")
    enter("b", ["REPORT Q1 0", schedule("contributions", ["2026-01-15,gil,1", "2026-01-16,gil,1"])])
    enter("b", ["VALIDATE", "ATTEST 2 Kim"])

    log_in("a")
    enter("a", [
      "REPORT Q1 0",
      schedule("contributions", ["2026-01-15,gil,150"]),
      "VALIDATE",
      "ATTEST 150 Pat",
      "REPORT Q2 150",
      schedule("contributions", ["2026-04-15,gil,100"]),
      schedule("refunds", ["2026-05-01,gil,10"]),
      schedule("disclosures", ["gil,Gil Ray,1 Main St,nurse"]),
      "VALIDATE",
      "ATTEST 240 Pat",
      "REPORT Q3 240",
      schedule("contributions", ["2026-07-15,gilda,5"]),
      schedule("spending", ["2026-08-01,gil,5,gil"]),
      "VALIDATE",
      "ATTEST 240 Pat",
    ])
    second = send("a", "SHOW Q2")
    enter("a", ["REPORT Q4 240", schedule("contributions", ["2026-10-15,gil,20"])])
    expect send("a", "RENAME GIL gill") == "REMAINS Q1 rows=1\nREMAINS Q2 rows=3\nOK renamed rows=1"

    for restating in ["on", "off"] {
      enter("a", ["DISCARD", "AMEND Q1", "RESTATE {restating}"])
      expect send("a", "RENAME gil gill") == "REMAINS Q2 rows=3\nOK renamed rows=1"
    }

    enter("a", ["VALIDATE", "ATTEST 150 Lou", "AMEND Q2"])
    expect send("a", "RENAME gil gill") == "OK renamed rows=3"
    expect send("a", "SHOW Q2") == second
  })
}

// How many rows of each schedule name Gil. A report also has a gift from Gilda, and pays it to Gil.
data Mentions { quarter: Quarter, gifts: RowCount, refunds: RowCount, disclosures: RowCount }
type Filings = List<Mentions> where it.size <= 6

fn Mentions.cash(self) -> Int { @gifts - @refunds }

// Opens that quarter's report, or else the next one that's due. `filed` has the latest versions.
fn open_quarter(connection: Str, wanted: Quarter, filed: [Mentions]) -> Size {
  quarter = min(wanted, filed.size)
  enter(connection, [
    if quarter < filed.size { "AMEND Q{quarter + 1}" } else { "REPORT Q{quarter + 1} 0" },
    "OPENING {100 + filed[..quarter].sum(each => each.cash())}",
  ])
  quarter
}

fn file_mentions(connection: Str, all: [Mentions], edit filed: List<Mentions>) {
  for each in all {
    quarter = open_quarter(connection, each.quarter, filed)
    day = sample_rulebook().periods[quarter].start
    gifts = List.filled(each.gifts, "{day},gil,1") + ["{day},gilda,1"]
    enter(connection, [
      schedule("contributions", gifts.map(row => row[..])),
      schedule("refunds", ["{day},gil,1"], times: each.refunds),
      schedule("spending", ["{day},gil,1,gil"]),
      schedule("disclosures", ["gil,Gil Ray,1 Main St,nurse"], times: each.disclosures),
      "VALIDATE",
    ])
    net = filed[..quarter].sum(earlier => earlier.cash()) + each.cash()
    if net < 0 and each.refunds > 0 {
      enter(connection, ["DISCARD"])  // It refunds more than he gave.
      continue
    }

    enter(connection, ["ATTEST {100 + net} Pat"])
    if quarter < filed.size { filed[quarter] = each } else { filed.push(each) }
  }
}

test "whatever is filed, and when, a rename lists just the other reports with the old id" (
  before: Filings,
  meanwhile: Filings,
  edited: Quarter,
) {
  with_server(() => {
    var filed = List<Mentions>()
    for name in ["a", "b"] { log_in(name) }
    file_mentions("a", before, edit filed)
    own = open_quarter("a", edited, filed)
    enter("a", [schedule("refunds", []), schedule("disclosures", [])])
    enter("a", [schedule("contributions", ["2026-01-15,gil,1"])])
    file_mentions("b", meanwhile, edit filed)

    var expected = ""
    for quarter, each in filed {
      rows = each.gifts + each.refunds + each.disclosures
      if quarter != own and rows > 0 { expected.add("REMAINS Q{quarter + 1} rows={rows}\n") }
    }

    expect send("a", "RENAME gil gilda") == "{expected}OK renamed rows=1"
  })
}

test "a rename gets the first refusal that applies, and leaves the validation in force" {
  with_server(() => {
    log_in("a")
    expect_refused("a", ["RENAME", "RENAME bo", "RENAME bo bob rob", "RENAME b_b"], :bad_arguments)
    expect_refused("a", ["RENAME bo b_b", "RENAME b_b bo", "RENAME b_b b_b"], :bad_donor)
    expect_refused("a", ["RENAME bo BO"], :bad_arguments)
    expect_refused("a", ["RENAME bo bob"], :no_draft)

    spent = schedule("spending", ["2026-03-01,dover,5,signs"])
    enter("a", ["REPORT Q1 0", schedule("contributions", ["2026-01-15,bo,20"]), spent, "VALIDATE"])
    expect_refused("a", ["RENAME b bob", "RENAME dover bob"], :unknown_donor)
    expect_refused("a", ["RENAME bo {"b".repeat(65)}"], :bad_donor)
    expect_refused("a", ["RENAME bo BO"], :bad_arguments)
    expect send("a", "ATTEST 15.00 Lou").starts_with("RECEIPT Q1 version=1 ")
  })
}

// ## The quota

test "QUOTA counts the committee's filed amendments, and no original or draft" {
  with_server(() => {
    file_first("a")
    enter("a", ["AMEND Q1", "VALIDATE"])
    expect send("a", "quota") == "OK used=0 quota=2000000"
    expect_refused("a", ["QUOTA Q1"], :bad_arguments)
    enter("a", ["ATTEST 250 Pat"])
    expect send("a", "QUOTA") == "OK used=100 quota=2000000"

    enter("a", ["AMEND Q1", schedule("contributions", ["2026-01-05,ann,1"], times: 150)])
    enter("a", ["VALIDATE", "ATTEST 250 Pat"])
    restart(Setup { flags: "--quota 7" })
    log_in("b")
    expect send("b", "QUOTA") == "OK used=250 quota=7"
  })
}

test "the operator sets the quota for one run, and lowering it removes nothing" {
  with_server(Setup { flags: "--quota 100" }, () => {
    file_first("a")
    enter("a", ["AMEND Q1", "VALIDATE", "ATTEST 250 Pat", "AMEND Q1", "VALIDATE"])
    expect_refused("a", ["ATTEST 250 Pat"], :over_quota)

    restart(Setup { flags: each("--quota 101", "--quota 1000000000", "") })
    log_in("b")
    enter("b", ["AMEND Q1", "VALIDATE", "ATTEST 250 Pat"])

    restart(Setup { flags: "--quota 0" })
    log_in("c")
    expect send("c", "RECEIPTS").ends_with("OK filings=3")
    file_empty("c", ["Q2"], balance: 250)
  })
}

test "VALIDATE says when the quota would refuse a draft, and the operator can then raise it" {
  with_server(Setup { flags: "--quota 200" }, () => {
    log_in("a")
    file_empty("a", ["Q1", "Q2"])
    expect send("a", "QUOTA") == "OK used=0 quota=200"
    enter("a", ["AMEND Q1", "OPENING 5", "VALIDATE", "ATTEST 5 Pat"])
    expect send("a", "QUOTA") == "OK used=100 quota=200"
    log_in("other", "boyd")
    expect send("other", "QUOTA") == "OK used=0 quota=200"

    enter("a", ["AMEND Q1", "OPENING 6", "RESTATE on"])
    expect send("a", "VALIDATE") == """
      DISAGREES Q2 version=1
      NOW Q2 wrong_opening stated=0.00 carried=6.00
      RESTATED Q2 version=2 opening=6.00 closing=6.00
      OK over_quota errors=0 unexplained=0 closing=6.00 restated=1
      """
    expect_refused("a", ["ATTEST 6.00 Lou"], :over_quota)
    enter("a", ["RESTATE off"])
    expect send("a", "VALIDATE") == "OK ready errors=0 unexplained=0 closing=6.00"
    enter("a", ["ATTEST 6.00 Lou", "AMEND Q2"])
    expect send("a", "VALIDATE").ends_with("\nOK over_quota errors=1 unexplained=0 closing=0.00")
    expect_refused("a", ["ATTEST 0.00 Lou"], :has_errors)

    restart(Setup { flags: "--quota 201" })
    log_in("b")
    enter("b", ["AMEND Q2", "OPENING 6"])
    expect send("b", "VALIDATE") == "OK ready errors=0 unexplained=0 closing=6.00"
    enter("b", ["ATTEST 6 Lou"])
    expect send("b", "QUOTA") == "OK used=300 quota=201"
    expect send("b", "AUDIT") == "OK disagreeing=0"

    restart(Setup { flags: "--quota 0" })
    log_in("c")
    expect send("c", "RECEIPTS").ends_with("OK filings=5")
    enter("c", ["REPORT Q3 6"])
    expect send("c", "VALIDATE") == "OK ready errors=0 unexplained=0 closing=6.00"
    enter("c", ["ATTEST 6 Lou"])

    restart()
    log_in("d")
    expect send("d", "QUOTA") == "OK used=300 quota=2000000"
  })
}

test "the quota is ATTEST's last refusal, and leaves the draft open" {
  with_server(Setup { flags: "--quota 0" }, () => {
    log_in("a")
    file_empty("a", ["Q1"])
    enter("a", ["AMEND Q1", "OPENING -5"])
    expect send("a", "VALIDATE").ends_with("\nOK over_quota errors=0 unexplained=1 closing=-5.00")
    expect_refused("a", ["ATTEST -5 Lou"], :unexplained)
    enter("a", ["EXPLAIN 1 a fee", "VALIDATE"])
    expect_refused("a", ["ATTEST 0 Lou"], :wrong_closing)
    expect_refused("a", ["ATTEST -5 Lou"], :over_quota)
    expect send("a", "DRAFT").starts_with("AMEND Q1\nOPENING -5.00\n")
  })
}

// Sizes are in steps of 50 lines, so that what's used often lands just on the quota.
type Fifties = Int where 0 <= it <= 3
type Room = Int where 0 <= it <= 16
data Attempt { quarter: Quarter, rows: Fifties, opening: Dollars, restates: Bool }
type Attempts = List<Attempt> where it.size <= 6

test "ATTEST files whatever VALIDATE calls ready, and only the quota makes it say over_quota" (
  room: Room,
  has_one_more: Bool,
  attempts: Attempts,
) {
  quota = 50 * room + Int(has_one_more)
  with_server(Setup { flags: "--quota {quota}" }, () => {
    log_in("a")

    // Every report closes as it opens, so a new opening balance for Q1 upsets all the others.
    var lines = [100, 100, 100], openings = [0, 0, 0], used = 0
    file_empty("a", ["Q1", "Q2", "Q3"])
    for attempt in attempts {
      quarter = attempt.quarter % 3
      opening = if quarter == 0 { attempt.opening } else { openings[0] }
      rows = schedule("disclosures", ["ann,Ann Lee,4 Elm St,nurse"], times: 50 * attempt.rows)
      enter("a", ["AMEND Q{quarter + 1}", "OPENING {opening}", rows])
      if attempt.restates { enter("a", ["RESTATE on"]) }

      // They have to fit as if they were filed one at a time.
      var next_lines = lines, next_openings = openings, next_used = used, fits = true
      next_lines[quarter] = max(50 * attempt.rows, 100)
      for period in quarter..3 {
        if period > quarter and (not attempt.restates or openings[period] == opening) { continue }
        if next_used >= quota { fits = false }
        next_used += next_lines[period]
        next_openings[period] = opening
      }

      verdict = send("a", "VALIDATE").lines().last()?.words().get(1).map(word => copy word)
      answer = send("a", "ATTEST {opening} Pat")
      expect verdict == if fits { "ready" } else { "over_quota" }
      if fits {
        expect answer.starts_with("RECEIPT ")
        (lines, openings, used) = (next_lines, next_openings, next_used)
      } else {
        expect is_refusal(answer, :over_quota)
        enter("a", ["DISCARD"])
      }

      expect send("a", "QUOTA") == "OK used={used} quota={quota}"
    }
  })
}

test "a quota has to be a whole number from 0 to 1,000,000,000" {
  with_server(() => {
    for quota in ["-1", "lots", "1000000001", "1.5", "1e3", "2,000", "''", "", "9".repeat(30)] {
      _ = refused_restart(Setup { flags: "--quota {quota}" })
      restart()
    }
  })
}

// ## Keeping committees apart

const reads: List<Text> = [
  "RECEIPTS", "TOTALS", "AUDIT", "SHOW Q1", "SHOW Q1 1", "SHOW Q1 2", "SHOW Q2", "SHOW Q3", "DRAFT",
  "QUOTA",
]

// Tries every command that touches the filings, before and after it has some of its own. Returns
// the replies, without each receipt's id and time.
fn probe(committee: Str) -> List<Text> {
  log_in(committee, committee)
  attest: List<Text> = ["VALIDATE", "ATTEST 110 Lou"]
  requests = reads
    + ["AMEND Q1", "AMEND Q3", "REPORT Q2 0", "REPORT Q4 0"]
    + ["REPORT Q1 10", schedule("contributions", ["2026-01-05,ann,100"])]
    + attest
    + ["AMEND Q2", "REPORT Q2 110"]
    + attest
    + ["AMEND Q1", "RENAME ann anne", "DISCARD"]
    + ["AMEND Q1", "DRAFT", "OPENING 9", "VALIDATE", "ATTEST 109 Lou"]
    + reads
    + ["AMEND Q1", "RESTATE on", "VALIDATE", "ATTEST 109 Lou"]
    + reads
  requests.flat_map(request => {
    send(committee, request).lines().map(line => {
      line.split(' ')
        .filter(word => not word.starts_with("id=") and not word.starts_with("at="))
        .join(" ")
    })
  })
}

test "no reply depends on what another committee has filed, even one with a similar name" {
  with_server(() => {
    when_alone = probe("boyd")
    expect when_alone.count(line => line.starts_with("OK filed")) == 4

    // Ames has a donor in common with the others, an amendment, reports that disagree and a draft.
    file_three_quarters("a")
    enter("a", ["AMEND Q1", "OPENING 90", "VALIDATE", "ATTEST 240 Pat Quill"])
    enter("a", ["REPORT Q4 280", "VALIDATE"])
    own = reads.map(request => send("a", request))

    expect probe("am") == when_alone
    expect probe("ames-2") == when_alone
    expect reads.map(request => send("a", request)) == own
    enter("a", ["ATTEST 280 Pat Quill"])
  })
}

test "committees that attest at the same time each file their own report" {
  with_server(() => {
    for at, name in committees {
      log_in(name, name)
      enter(name, ["REPORT Q1 {at}", "VALIDATE"])
    }

    replies = simulate(only: [], () => {
      tasks.map_index(committees.size, at => send(committees[at], "ATTEST {at} Pat"))
    })

    for at, name in committees {
      expect send(name, "RECEIPTS") == "{replies[at].lines()[0]}\nOK filings=1"
      expect send(name, "TOTALS") == "OK donors=0 cash={at}.00"
    }
  })
}

test "a session can't change its committee" {
  with_server(() => {
    file_first("a")
    log_in("b", "boyd")
    expect_refused("b", ["LOGIN token-for-tests-ames"], :unknown_command)
    expect send("b", "RECEIPTS") == "OK filings=0"
  })
}

// ## Sharing the memory

// Its footprint is about 700 bytes for each row, so 18,000 rows need the committee's turn.
fn wide_disclosures(count: Size) -> Text {
  text = "x".repeat(200)
  schedule("disclosures", ["ann,{text},{text},{text}"], times: count)
}

fn take_turn(connection: Str, period: Str) {
  log_in(connection)
  enter(connection, ["REPORT {period} 0", wide_disclosures(18_000)])
}

test "a large request is refused until the committee's other session lets go, however it does" {
  set_time_limit(120s)
  with_server(() => {
    take_turn("a", "Q1")
    prepare_first("b")
    expect_refused("b", [wide_disclosures(18_000)], :busy)
    match each(0..6) {
      0 => enter("a", ["DISCARD"])
      1 => enter("a", [wide_disclosures(1)])
      2 => enter("a", ["VALIDATE", "ATTEST 0 Pat"])
      3 => enter("a", ["QUIT"])
      4 => close("a")
      else => for _ in 0..2 {
        wait(16m, jumps: 2)
        enter("b", ["RULES"])
      }
    }

    enter("b", [wide_disclosures(18_000)])
  })
}

test "a session that's refused keeps its draft and validation, and other committees aren't refused" {
  set_time_limit(120s)
  with_server(() => {
    log_in("b")
    enter("b", ["REPORT Q1 0", wide_disclosures(9_000), "VALIDATE", "ATTEST 0 Pat"])
    enter("b", ["AMEND Q1", "OPENING 5", "VALIDATE"])
    take_turn("a", "Q2")
    expect_refused("b", ["DRAFT", "SHOW Q1", wide_disclosures(9_001)], :busy)
    enter("b", ["TOTALS", "AUDIT", "RECEIPTS", "ATTEST 5 Pat"])
    log_in("c", "ames-2")
    enter("c", ["REPORT Q1 0", wide_disclosures(18_000)])
  })
}

test "a session that's at the limit needs the turn for anything more" {
  set_time_limit(120s)
  with_server(() => {
    file_three_quarters("b")
    enter("b", ["AMEND Q1", "OPENING 90", "VALIDATE", "ATTEST 240 Pat"])

    // With its two findings, this comes to just 12,000,000 bytes.
    spent = schedule("spending", ["2026-10-01,x,500,{"x".repeat(192)}"])
    enter("b", ["REPORT Q4 0", wide_disclosures(17_069), spent, "VALIDATE"])
    take_turn("a", "Q4")
    requests = ["VALIDATE", "TOTALS", "AUDIT", "RECEIPTS", "SHOW Q1", "EXPLAIN 1 x"]
    expect_refused("b", requests, :busy)
    enter("a", ["DISCARD"])
    enter("b", requests)
  })
}

test "a longer id needs the turn just if it takes the draft over the limit" {
  set_time_limit(120s)
  with_server(() => {
    // This leaves room for another 7 bytes in each row.
    log_in("b")
    enter("b", ["REPORT Q1 0", wide_disclosures(16_900), "VALIDATE"])
    take_turn("a", "Q1")
    enter("b", ["RENAME ann {"a".repeat(10)}", "RENAME {"a".repeat(10)} ann", "VALIDATE"])
    expect_refused("b", ["RENAME ann {"a".repeat(11)}"], :busy)
    expect_refused("b", ["RENAME bo {"a".repeat(64)}"], :unknown_donor)
    enter("b", ["ATTEST 0 Pat"])

    // It keeps the turn for as long as the ids are long.
    enter("a", [wide_disclosures(1)])
    enter("b", ["AMEND Q1"])
    expect send("b", "RENAME ann {"a".repeat(11)}") == "OK renamed rows=16900"
    expect_refused("a", [wide_disclosures(18_000)], :busy)
    enter("b", ["RENAME {"a".repeat(11)} ann"])
    enter("a", [wide_disclosures(18_000)])
  })
}

test "when several sessions send a large schedule at once, just one gets the turn" {
  set_time_limit(120s)
  with_server(() => {
    for name in ["a", "b", "c"] { prepare_first(name) }
    replies = tasks.map(["a", "b", "c"], name => send(name, wide_disclosures(18_000)))
    expect replies.count(reply => reply.starts_with("OK")) == 1
    expect replies.count(reply => is_refusal(reply, :busy)) == 2
  })
}

test "restatements that are large together need the turn, and keep it until they're filed" {
  set_time_limit(120s)
  with_server(() => {
    log_in("a")
    file_empty("a", ["Q1"])
    for period in ["Q2", "Q3"] {
      enter("a", ["REPORT {period} 0", wide_disclosures(9_000), "VALIDATE", "ATTEST 0 Pat"])
    }

    take_turn("b", "Q4")
    enter("a", ["AMEND Q1", "RESTATE on"])
    expect send("a", "VALIDATE").ends_with(" restated=0")
    enter("a", ["OPENING 1"])
    expect_refused("a", ["VALIDATE"], :busy)

    enter("b", [wide_disclosures(1)])
    expect send("a", "VALIDATE").ends_with(" restated=2")
    expect_refused("b", [wide_disclosures(18_000)], :busy)
    expect_restated("a", "1", whole_year[..3])
    enter("b", [wide_disclosures(18_000)])
  })
}
