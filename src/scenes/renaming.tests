// Correcting a donor's id.
import server/scenarios
import ../helpers { sample_rulebook }
import ./steps/operator { cut_power_and_restart, with_server }
import ./steps/samples { Quarter, RowCount }
import ./steps/treasurer { enter, expect_refused, log_in, saved_draft, schedule, send }

with scenarios

test "a rename joins two spellings, and needs another validation" {
  with_server(() => {
    log_in("a")
    enter("a", [
      "REPORT Q1 0",
      schedule("contributions", [
        "2026-01-15,ann-lee,150", "2026-02-15,ann-le,100", "2026-03-15,bo,20",
      ]),
    ])
    expect send("a", "VALIDATE") == "OK ready errors=0 unexplained=0 closing=270.00"
    expect send("a", "RENAME ann-le ann-lee") == "OK renamed rows=1"
    expect_refused("a", ["ATTEST 270.00 Lou"], :not_validated)
    expect saved_draft("a") == """
      REPORT Q1 0.00
      SCHEDULE contributions
      2026-01-15,ann-lee,150.00
      2026-02-15,ann-lee,100.00
      2026-03-15,bo,20.00
      END
      """
    expect send("a", "VALIDATE") == """
      FLAG crossed_threshold ann-lee given=250.00
      WARNING 1 undisclosed ann-lee
      OK not_ready errors=0 unexplained=1 closing=270.00
      """
  })
}

test "a rename changes whole ids in every schedule, and no other text" {
  with_server(() => {
    log_in("a")
    enter("a", [
      "REPORT Q1 0",
      schedule("contributions", ["2026-01-15,cy,300", "2026-01-16,cyd,10"]),
      schedule("refunds", ["2026-02-01,cy,50"]),
      schedule("spending", ["2026-03-01,cy,40,cy"]),
      schedule("disclosures", ["cy,cy,1 Main St,nurse"]),
    ])
    expect send("a", "rename CY Cy-Park") == "OK renamed rows=3"
    expect send("a", "DRAFT") == """
      REPORT Q1 0.00
      SCHEDULE contributions
      2026-01-15,cy-park,300.00
      2026-01-16,cyd,10.00
      END
      SCHEDULE refunds
      2026-02-01,cy-park,50.00
      END
      SCHEDULE spending
      2026-03-01,cy,40.00,cy
      END
      SCHEDULE disclosures
      cy-park,cy,1 Main St,nurse
      END
      OK opening=0.00 raised=310.00 refunded=50.00 spent=40.00 closing=220.00
      """
  })
}

test "one row of any schedule is enough to rename, and rows that become alike aren't merged" {
  with_server(() => {
    (kind, row) = each(
      ("contributions", "2026-01-15,_,5.00"),
      ("refunds", "2026-01-15,_,5.00"),
      ("disclosures", "_,Bo Ray,1 Main St,nurse"),
    )
    (wrong, right) = (row.replace("_", "bo"), row.replace("_", "bob"))
    log_in("a")
    enter("a", ["REPORT Q1 0", schedule(kind, [right, wrong])])
    expect send("a", "RENAME  bo  bob ") == "OK renamed rows=1"
    expect saved_draft("a") == "REPORT Q1 0.00\n{schedule(kind, [right, right])}"
  })
}

test "a rename in an amendment can upset a later report" {
  with_server(() => {
    log_in("a")
    enter("a", [
      "REPORT Q1 0",
      schedule("contributions", ["2026-01-15,ann-le,150"]),
      "VALIDATE",
      "ATTEST 150 Pat",
    ])
    enter("a", ["REPORT Q2 150", schedule("contributions", ["2026-04-15,ann-lee,100"])])

    // The old id is on file, but not in this draft.
    expect_refused("a", ["RENAME ann-le ann-lee"], :unknown_donor)
    enter("a", ["VALIDATE", "ATTEST 250 Pat", "AMEND Q1", "RESTATE on", "RENAME ann-le ann-lee"])
    expect send("a", "VALIDATE") == """
      DISAGREES Q2 version=1
      NOW Q2 crossed_threshold ann-lee given=250.00
      NOW Q2 undisclosed ann-lee
      RESTATED Q2 version=2 opening=150.00 closing=250.00
      WARNING 1 undisclosed ann-lee
      OK not_ready errors=0 unexplained=1 closing=150.00 restated=1
      """
  })
}

test "a rename gets the first refusal that applies, and leaves the validation in force" {
  with_server(() => {
    log_in("a")
    expect_refused("a", ["RENAME", "RENAME bo", "RENAME bo bob rob", "RENAME b_b"], :bad_arguments)
    expect_refused("a", ["RENAME bo b_b", "RENAME b_b bo", "RENAME b_b b_b"], :bad_donor)
    expect_refused("a", ["RENAME bo BO"], :bad_arguments)
    expect_refused("a", ["RENAME bo bob"], :no_draft)

    spent = schedule("spending", ["2026-03-01,dover,5,signs"])
    enter("a", ["REPORT Q1 0", schedule("contributions", ["2026-01-15,bo,20"]), spent, "VALIDATE"])
    expect_refused("a", ["RENAME b bob", "RENAME dover bob"], :unknown_donor)
    expect_refused("a", ["RENAME bo {"b".repeat(65)}"], :bad_donor)
    expect_refused("a", ["RENAME bo BO"], :bad_arguments)
    expect send("a", "ATTEST 15.00 Lou").starts_with("RECEIPT Q1 version=1 ")
  })
}

test "explanations follow a renamed donor, and so do the numbers of their warnings" {
  with_server(() => {
    log_in("a")
    enter("a", [
      "REPORT Q1 0",
      schedule("contributions", ["2026-01-15,di,1200", "2026-01-16,ed,300"]),
      "VALIDATE",
    ])

    // It makes no difference how many of them are written before the rename.
    answers = [
      "EXPLAIN 1 asked in March",
      "EXPLAIN 2 a refund is on its way",
      "EXPLAIN 3 he is abroad",
    ]
    early = each(0..=3)
    enter("a", answers[..early])
    expect send("a", "RENAME di dinah") == "OK renamed rows=1"
    enter("a", answers[early..])
    expect send("a", "VALIDATE") == """
      FLAG crossed_threshold dinah given=1200.00
      WARNING 1 undisclosed dinah
      EXPLAINED 1 asked in March
      WARNING 2 over_limit dinah net=1200.00
      EXPLAINED 2 a refund is on its way
      FLAG crossed_threshold ed given=300.00
      WARNING 3 undisclosed ed
      EXPLAINED 3 he is abroad
      OK ready errors=0 unexplained=0 closing=1500.00
      """
  })
}

test "an amendment's filed explanation follows a rename, and the original keeps the old id" {
  with_server(() => {
    log_in("a")
    enter("a", ["REPORT Q1 0", schedule("contributions", ["2026-01-15,gil,250"]), "VALIDATE"])
    enter("a", ["EXPLAIN 1 asked in March", "VALIDATE", "ATTEST 250 Pat"])
    original = send("a", "SHOW Q1 1")
    enter("a", ["AMEND Q1", "RENAME gil gill"])
    expect send("a", "VALIDATE") == """
      FLAG crossed_threshold gill given=250.00
      WARNING 1 undisclosed gill
      EXPLAINED 1 asked in March
      OK ready errors=0 unexplained=0 closing=250.00
      """
    expect send("a", "ATTEST 250.00 Lou").starts_with("RECEIPT Q1 version=2 ")

    if each(false, true) { cut_power_and_restart() }
    log_in("b")
    expect send("b", "TOTALS")
      == "DONOR gill given=250.00 refunded=0.00 flagged\nOK donors=1 cash=250.00"
    expect send("b", "SHOW Q1 1") == original
  })
}

test "joined ids keep the new one's explanation, or else the old one's, unless the amount changes" {
  with_server(() => {
    log_in("a")
    enter("a", [
      "REPORT Q1 0",
      schedule("contributions", ["2026-01-15,di,1200", "2026-01-16,dinah,300"]),
      "VALIDATE",
    ])
    enter("a", ["EXPLAIN 1 for di", "EXPLAIN 2 a refund is on its way"])
    has_own = each(true, false)
    if has_own { enter("a", ["EXPLAIN 3 for dinah"]) }
    enter("a", ["RENAME di dinah"])
    expect send("a", "VALIDATE") == """
      FLAG crossed_threshold dinah given=1500.00
      WARNING 1 undisclosed dinah
      EXPLAINED 1 {if has_own { "for dinah" } else { "for di" }}
      WARNING 2 over_limit dinah net=1500.00
      OK not_ready errors=0 unexplained=1 closing=1500.00
      """
  })
}

test "once ids are joined, both their numbers stand for the one warning, until it's validated" {
  with_server(() => {
    log_in("a")
    gifts = schedule("contributions", ["2026-01-15,di,300", "2026-01-16,ed,300"])
    enter("a", ["REPORT Q1 0", gifts, "VALIDATE"])
    enter("a", ["RENAME di ed", "EXPLAIN 2 first", "EXPLAIN 1 second"])
    expect send("a", "VALIDATE") == """
      FLAG crossed_threshold ed given=600.00
      WARNING 1 undisclosed ed
      EXPLAINED 1 second
      OK ready errors=0 unexplained=0 closing=600.00
      """
    expect_refused("a", ["EXPLAIN 2 third"], :unknown_warning)
  })
}

test "if both ids have an explanation, the new one's is kept just if it has a gift" {
  with_server(() => {
    log_in("a")
    both = ["2026-01-15,di,300", "2026-01-16,ed,300"]
    enter("a", ["REPORT Q1 0", schedule("contributions", both), "VALIDATE"])
    enter("a", ["EXPLAIN 1 about di", "EXPLAIN 2 about ed"])
    (edits, given, kept) = each(
      ("{schedule("contributions", both[..1])}\nRENAME di ed", 300, "di"),
      ("{schedule("contributions", both[..1])}\nVALIDATE\nRENAME di ed", 300, "di"),
      ("RENAME di ed", 600, "ed"),
      ("{schedule("contributions", ["2026-01-16,edd,300"])}\nRENAME edd ed", 300, "ed"),
    )
    enter("a", [edits])
    remarks = """
      FLAG crossed_threshold ed given={given}.00
      WARNING 1 undisclosed ed
      EXPLAINED 1 about {kept}
      """
    expect send("a", "VALIDATE") == "{remarks}\nOK ready errors=0 unexplained=0 closing={given}.00"
    enter("a", ["ATTEST {given} Lou"])
    expect send("a", "SHOW Q1").contains("END\n{remarks}\nRECEIPT ")
  })
}

test "a refund or a disclosure isn't a gift, so the old id's explanation still wins" {
  with_server(() => {
    log_in("a")
    gifts = ["2026-01-15,di,1200", "2026-01-16,ed,1200"]
    enter("a", ["REPORT Q1 0", schedule("contributions", gifts), "VALIDATE"])
    enter("a", ["EXPLAIN 2 about di", "EXPLAIN 4 about ed"])
    enter("a", [
      schedule("contributions", [gifts[0], "2026-01-17,di,5"]),
      schedule("refunds", ["2026-02-01,ed,5"]),
      schedule("disclosures", ["ed,Ed Ray,1 Main St,nurse"]),
      "RENAME di ed",
    ])
    expect send("a", "VALIDATE")
      .contains("over_limit ed net=1200.00\nEXPLAINED 1 about di\nOK ready")
  })
}

test "two donors' ids can be swapped, and each keeps their own explanation" {
  with_server(() => {
    log_in("a")
    enter("a", [
      "REPORT Q1 0",
      schedule("contributions", ["2026-01-15,di,300", "2026-01-16,ed,400"]),
      "VALIDATE",
    ])
    enter("a", ["EXPLAIN 1 gave 300", "EXPLAIN 2 gave 400"])
    enter("a", ["RENAME di spare", "RENAME ed di", "RENAME spare ed"])
    expect send("a", "VALIDATE") == """
      FLAG crossed_threshold ed given=300.00
      WARNING 1 undisclosed ed
      EXPLAINED 1 gave 300
      FLAG crossed_threshold di given=400.00
      WARNING 2 undisclosed di
      EXPLAINED 2 gave 400
      OK ready errors=0 unexplained=0 closing=700.00
      """
  })
}

test "a restatement keeps its ids, and its explanations stay with the warnings they were for" {
  with_server(() => {
    log_in("a")
    enter("a", [
      "REPORT Q1 0",
      schedule("contributions", ["2026-01-15,gil,150"]),
      "VALIDATE",
      "ATTEST 150 Pat",
    ])
    enter("a", [
      "REPORT Q2 150",
      schedule("contributions", ["2026-04-15,gil,300", "2026-04-16,gill,100"]),
    ])
    enter("a", ["VALIDATE", "EXPLAIN 1 as filed", "VALIDATE", "ATTEST 550 Pat"])
    enter("a", ["AMEND Q1", "RESTATE on", "OPENING 1", "VALIDATE"])
    requests = ["EXPLAIN 1 asked gil again", "RENAME gil gill"]
    enter("a", if each(true, false) { requests[..] } else { requests.reversed()[..] })
    expect send("a", "VALIDATE").ends_with("""
      RESTATED Q2 version=2 opening=151.00 closing=551.00
      WARNING 1 undisclosed gil
      EXPLAINED 1 asked gil again
      WARNING 2 undisclosed gill
      OK not_ready errors=0 unexplained=1 closing=151.00 restated=1
      """)

    enter("a", ["EXPLAIN 2 asked gill", "VALIDATE", "ATTEST 151 Lou"])
    expect send("a", "SHOW Q2 2").contains("2026-04-15,gil,300.00\n2026-04-16,gill,100.00\n")
  })
}

test "a rename says which of the committee's other reports still have the old id" {
  with_server(() => {
    log_in("b", "boyd")
    enter("b", ["REPORT Q1 0", schedule("contributions", ["2026-01-15,gil,1", "2026-01-16,gil,1"])])
    enter("b", ["VALIDATE", "ATTEST 2 Kim"])

    log_in("a")
    enter("a", [
      "REPORT Q1 0",
      schedule("contributions", ["2026-01-15,gil,150"]),
      "VALIDATE",
      "ATTEST 150 Pat",
      "REPORT Q2 150",
      schedule("contributions", ["2026-04-15,gil,100"]),
      schedule("refunds", ["2026-05-01,gil,10"]),
      schedule("disclosures", ["gil,Gil Ray,1 Main St,nurse"]),
      "VALIDATE",
      "ATTEST 240 Pat",
      "REPORT Q3 240",
      schedule("contributions", ["2026-07-15,gilda,5"]),
      schedule("spending", ["2026-08-01,gil,5,gil"]),
      "VALIDATE",
      "ATTEST 240 Pat",
    ])
    second = send("a", "SHOW Q2")
    enter("a", ["REPORT Q4 240", schedule("contributions", ["2026-10-15,gil,20"])])
    expect send("a", "RENAME GIL gill") == "REMAINS Q1 rows=1\nREMAINS Q2 rows=3\nOK renamed rows=1"

    for restating in ["on", "off"] {
      enter("a", ["DISCARD", "AMEND Q1", "RESTATE {restating}"])
      expect send("a", "RENAME gil gill") == "REMAINS Q2 rows=3\nOK renamed rows=1"
    }

    enter("a", ["VALIDATE", "ATTEST 150 Lou", "AMEND Q2"])
    expect send("a", "RENAME gil gill") == "OK renamed rows=3"
    expect send("a", "SHOW Q2") == second
  })
}

// How many rows of each schedule name Gil. A report also has a gift from Gilda, and pays it to Gil.
data Mentions { quarter: Quarter, gifts: RowCount, refunds: RowCount, disclosures: RowCount }
type Filings = List<Mentions> where it.size <= 6

fn Mentions.cash(self) -> Int { @gifts - @refunds }

// Opens that quarter's report, or else the next one that's due. `filed` has the latest versions.
fn open_quarter(connection: Str, wanted: Quarter, filed: [Mentions]) -> Size {
  quarter = min(wanted, filed.size)
  enter(connection, [
    if quarter < filed.size { "AMEND Q{quarter + 1}" } else { "REPORT Q{quarter + 1} 0" },
    "OPENING {100 + filed[..quarter].sum(each => each.cash())}",
  ])
  quarter
}

fn file_mentions(connection: Str, all: [Mentions], edit filed: List<Mentions>) {
  for each in all {
    quarter = open_quarter(connection, each.quarter, filed)
    day = sample_rulebook().periods[quarter].start
    gifts = List.filled(each.gifts, "{day},gil,1") + ["{day},gilda,1"]
    enter(connection, [
      schedule("contributions", gifts.map(row => row[..])),
      schedule("refunds", ["{day},gil,1"], times: each.refunds),
      schedule("spending", ["{day},gil,1,gil"]),
      schedule("disclosures", ["gil,Gil Ray,1 Main St,nurse"], times: each.disclosures),
      "VALIDATE",
    ])
    net = filed[..quarter].sum(earlier => earlier.cash()) + each.cash()
    if net < 0 and each.refunds > 0 {
      enter(connection, ["DISCARD"])  // It refunds more than he gave.
      continue
    }

    enter(connection, ["ATTEST {100 + net} Pat"])
    if quarter < filed.size { filed[quarter] = each } else { filed.push(each) }
  }
}

test "whatever is filed, and when, a rename lists just the other reports with the old id" (
  before: Filings,
  meanwhile: Filings,
  edited: Quarter,
) {
  with_server(() => {
    var filed = List<Mentions>()
    for name in ["a", "b"] { log_in(name) }
    file_mentions("a", before, edit filed)
    own = open_quarter("a", edited, filed)
    enter("a", [schedule("refunds", []), schedule("disclosures", [])])
    enter("a", [schedule("contributions", ["2026-01-15,gil,1"])])
    file_mentions("b", meanwhile, edit filed)

    var expected = ""
    for quarter, each in filed {
      rows = each.gifts + each.refunds + each.disclosures
      if quarter != own and rows > 0 { expected.add("REMAINS Q{quarter + 1} rows={rows}\n") }
    }

    expect send("a", "RENAME gil gilda") == "{expected}OK renamed rows=1"
  })
}
