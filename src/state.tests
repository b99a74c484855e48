// Tests the store's own rules. The helpers that file a report are for other modules' tests too.
import ./helpers { disclosure, payment, sample_rulebook, transfer }
import ./quota { default_quota }
import ./reply
import ./report { Disclosure, Payment, Report }
import ./turn { Turn }

pub const nil = Report { opening: 0 }

pub fn empty_desk() -> State { State {} }

// An original with this content, or an amendment if the quarter has been filed.
pub fn draft_of(desk: State, quarter: Size, content: Report, committee: Str = "ames") -> Draft {
  var open =
    desk.filing(committee, quarter, none).map(filed => Draft.amending(filed)) else Draft(quarter, 0)
  open.set_opening(content.opening)
  open.set_schedule(:contributions(content.contributions))
  open.set_schedule(:refunds(content.refunds))
  open.set_schedule(:spending(content.spending))
  open.set_schedule(:disclosures(content.disclosures))
  open
}

// Gives every warning the same explanation.
pub fn explain_and_file(
  edit desk: State,
  take open: Draft,
  committee: Str = "ames",
  why: Str = "Noted.",
) -> Acceptance {
  checked = validate(edit open, desk.history(committee))
  for number in 1..=checked.count(remark => remark.finding.severity() is :warning) {
    open.explain(number, why)
  }

  _ = validate(edit open, desk.history(committee))
  attest(edit desk, open, committee)
}

pub fn submit(
  edit desk: State,
  quarter: Size,
  content: Report,
  committee: Str = "ames",
) -> Acceptance {
  open = draft_of(desk, quarter, content, committee)
  explain_and_file(edit desk, open, committee)
}

fn validate(edit open: Draft, filed: History) -> Validation {
  var large_work = Turn("ames", :large_work)
  open.validate(sample_rulebook(), filed, edit large_work)
}

fn attest(edit desk: State, ready: Draft, committee: Str) -> Acceptance {
  by = Attestation { closing: ready.report.closing(), signer: "Pat" }
  ids = List.filled_by(ready.filing_count(), at => "id-{at}")
  desk.file(committee, ready, by, ids, Moment.epoch(), default_quota)
}

test "the store refuses a change that alters or removes a filing" {
  var before = State {}
  _ = submit(edit before, 0, Report { opening: 5 })

  var after = copy before, tx = saved_state.fake_tx("", Moment.epoch())
  if each(true, false) {
    after.filings.remove(("ames", 0, 1))
  } else {
    _ = after.filings.update(("ames", 0, 1), filed => filed.edit_value(each => {
      each.report.opening = 6
    }))
  }

  saved_state.run_rules(before, after, edit tx)
  expect tx.broken_rule is not none
}

test "a rulebook can be corrected until the first filing" {
  var desk = State {}
  stricter = Rulebook { ..sample_rulebook(), disclosure_threshold: 50 }
  expect desk.adopt(stricter)
  expect desk.adopt(sample_rulebook())
  _ = submit(edit desk, 0, nil)
  expect not desk.adopt(stricter)
}

test "a committee that has used up its room for amendments can still file its next report" {
  var desk = State {}
  _ = submit(edit desk, 0, nil)
  _ = submit(edit desk, 0, Report {
    opening: 0,
    disclosures: List.filled(20_000, disclosure("ann")),
  })

  large = desk.filing("ames", 0, 2) else panic("it was just filed")
  for version in 3..=100 { desk.filings.insert(("ames", 0, version), large) }

  // That's 99 amendments of 20,000 lines, which leaves room for one more.
  _ = submit(edit desk, 1, nil)
  _ = submit(edit desk, 1, Report {
    opening: 0,
    disclosures: List.filled(20_000, disclosure("ann")),
  })

  expect submit(edit desk, 1, nil) fails :over_quota
  expect submit(edit desk, 2, nil).receipt.version == 1
}

test "a small amendment counts as 100 lines, and only toward its own committee's quota" {
  var desk = State {}
  for _ in 0..2 { _ = submit(edit desk, 0, nil) }
  small = desk.filing("ames", 0, 2) else panic("it was just filed")
  for version in 3..=20_000 { desk.filings.insert(("ames", 0, version), small) }

  _ = submit(edit desk, 1, nil)
  _ = submit(edit desk, 1, nil)
  expect submit(edit desk, 1, nil) fails :over_quota
  for committee in ["am", "ames-2", "boyd"] {
    for version in 1..=2 {
      expect submit(edit desk, 0, nil, committee).receipt.version == version
    }
  }
}

type Width = short | middling | longest

fn Width.text(self, most: Int) -> Text {
  "x".repeat(match self {
    :short => 1
    :middling => most / 3
    :longest => most
  })
}

// Which schedules an amendment has, and how long its texts are. Each giver gets two warnings.
data Bulk {
  has_gifts: Bool,
  has_refunds: Bool,
  has_spending: Bool,
  has_disclosures: Bool,
  id: Width,
  label: Width,
  explanation: Width,
}

// Amends an empty report with 100 rows in each schedule that it has.
fn desk_with_amendment(bulk: Bulk) -> State {
  var desk = State {}, filled = Report { opening: 0 }
  _ = submit(edit desk, 0, nil)
  label = bulk.label.text(200)
  for row in 0..100 {
    id = "{bulk.id.text(61)}{row}"
    if bulk.has_gifts { filled.contributions.push(transfer("a{id}", 2_000)) }
    if bulk.has_gifts and bulk.has_refunds { filled.refunds.push(transfer("a{id}", 1)) }
    if bulk.has_spending {
      filled.spending.push(Payment { ..payment(1), payee: label, purpose: label })
    }

    if bulk.has_disclosures {
      filled.disclosures.push(Disclosure {
        donor: "b{id}",
        name: label,
        address: label,
        occupation: label,
      })
    }
  }

  open = draft_of(desk, 0, filled)
  _ = explain_and_file(edit desk, open, why: bulk.explanation.text(500))
  desk
}

// SHOW prints all that a filing holds, so this also covers a column that's added later.
test "whatever an amendment holds, it uses a line of the quota for every 200 bytes" (bulk: Bulk) {
  desk = desk_with_amendment(bulk)
  filed = desk.filing("ames", 0, 2) else panic("it was just filed")
  shown = reply.filing(sample_rulebook(), filed).lines.sum(line => line.size)
  expect shown <= 200 * desk.quota_used("ames")
}

test "an amendment whose texts are of an ordinary length uses just its rows and findings" {
  desk = desk_with_amendment(Bulk {
    has_gifts: true,
    has_refunds: true,
    has_spending: true,
    has_disclosures: true,
    id: :middling,
    label: :middling,
    explanation: :short,
  })

  expect desk.quota_used("ames") == 400 + 300
}

test "a draft can't leave a gap in the periods or the versions, whatever it was checked against" {
  var desk = State {}, other = State {}
  for _ in 0..2 { _ = submit(edit other, 0, nil) }
  _ = submit(edit desk, 0, nil)
  _ = submit(edit desk, 1, nil)
  _ = submit(edit other, 1, nil)

  // Each draft is cleared, since it's given the revision that `desk` has.
  first = other.filing("ames", 0, none) else panic("it was just filed")
  elsewhere = other.history("ames")
  var third_version = Draft.amending(first)
  _ = validate(edit third_version, History { ..elsewhere, revision: 2 })
  expect attest(edit desk, third_version, "ames") fails :superseded

  var third_period = Draft(2, 0)
  _ = validate(edit third_period, History { ..elsewhere, revision: 0 })
  expect attest(edit desk, third_period, "boyd") fails :earlier_missing
}

test "restatements are over the quota just if one of them would be when filed in turn" {
  var desk = State {}
  for quarter in 0..4 { _ = submit(edit desk, quarter, nil) }

  // This leaves room for that many more amendments, and four are needed.
  room = each(0..=5)
  last = desk.filing("ames", 3, 1) else panic("it was just filed")
  for version in 2..=20_001 - room {
    desk.add("ames", Filing { ..last.value, receipt: Receipt { ..last.receipt, version } })
  }

  filings = desk.revision("ames")
  var raised = draft_of(desk, 0, Report { opening: 1 })
  raised.set_restating(true)
  if room >= 4 {
    expect explain_and_file(edit desk, raised).restated?.size == 3
  } else {
    expect explain_and_file(edit desk, raised) fails :over_quota
    expect desk.revision("ames") == filings
  }
}
