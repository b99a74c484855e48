// Tests the store's own rules. The helpers that file a report are for other modules' tests too.
import ./helpers { sample_rulebook }
import ./quota { default_quota }
import ./report { Report }
import ./turn { Turn }

pub const nil = Report { opening: 0 }

pub fn empty_desk() -> State { State {} }

// An original with this content, or an amendment if the quarter has been filed.
pub fn draft_of(desk: State, quarter: Size, content: Report, committee: Str = "ames") -> Draft {
  var open =
    desk.filing(committee, quarter, none).map(filed => Draft.amending(filed)) else Draft(quarter, 0)
  open.set_opening(content.opening)
  open.set_schedule(:contributions(content.contributions))
  open.set_schedule(:refunds(content.refunds))
  open.set_schedule(:spending(content.spending))
  open.set_schedule(:disclosures(content.disclosures))
  open
}

// Gives every warning the same explanation.
pub fn explain_and_file(
  edit desk: State,
  take open: Draft,
  committee: Str = "ames",
  why: Str = "Noted.",
) -> Acceptance {
  checked = validate(edit open, desk.history(committee))
  for number in 1..=checked.count(remark => remark.finding.severity() is :warning) {
    open.explain(number, why)
  }

  _ = validate(edit open, desk.history(committee))
  attest(edit desk, open, committee)
}

pub fn submit(
  edit desk: State,
  quarter: Size,
  content: Report,
  committee: Str = "ames",
) -> Acceptance {
  open = draft_of(desk, quarter, content, committee)
  explain_and_file(edit desk, open, committee)
}

// Stores that many more versions of a quarter, each a copy of its latest. It's a quick way to use
// up the quota, since filing each would count all those before it.
pub fn repeat_latest(edit desk: State, quarter: Size, times: Size) {
  latest = desk.filing("ames", quarter, none) else panic("that quarter has been filed")
  for more in 1..=times {
    receipt = Receipt { ..latest.receipt, version: latest.receipt.version + more }
    desk.add("ames", Filing { ..latest.value, receipt })
  }
}

fn validate(edit open: Draft, filed: History) -> Validation {
  var large_work = Turn("ames", :large_work)
  open.validate(sample_rulebook(), filed, edit large_work)
}

fn attest(edit desk: State, ready: Draft, committee: Str) -> Acceptance {
  by = Attestation { closing: ready.report.closing(), signer: "Pat" }
  ids = List.filled_by(ready.filing_count(), at => "id-{at}")
  desk.file(committee, ready, by, ids, Moment.epoch(), default_quota)
}

test "the store refuses a change that alters or removes a filing" {
  var before = empty_desk()
  _ = submit(edit before, 0, Report { opening: 5 })

  var after = copy before, tx = saved_state.fake_tx("", Moment.epoch())
  if each(true, false) {
    after.filings.remove(("ames", 0, 1))
  } else {
    _ = after.filings.update(("ames", 0, 1), filed => filed.edit_value(each => {
      each.report.opening = 6
    }))
  }

  saved_state.run_rules(before, after, edit tx)
  expect tx.broken_rule is not none
}

test "a rulebook can be corrected until the first filing" {
  var desk = empty_desk()
  stricter = Rulebook { ..sample_rulebook(), disclosure_threshold: 50 }
  expect desk.adopt(stricter)
  expect desk.adopt(sample_rulebook())
  _ = submit(edit desk, 0, nil)
  expect not desk.adopt(stricter)
}

test "a draft can't leave a gap in the periods or the versions, whatever it was checked against" {
  var desk = empty_desk(), other = empty_desk()
  for _ in 0..2 { _ = submit(edit other, 0, nil) }
  _ = submit(edit desk, 0, nil)
  _ = submit(edit desk, 1, nil)
  _ = submit(edit other, 1, nil)

  // Each draft is cleared, since it's given the revision that `desk` has.
  first = other.filing("ames", 0, none) else panic("it was just filed")
  elsewhere = other.history("ames")
  var third_version = Draft.amending(first)
  _ = validate(edit third_version, History { ..elsewhere, revision: 2 })
  expect attest(edit desk, third_version, "ames") fails :superseded

  var third_period = Draft(2, 0)
  _ = validate(edit third_period, History { ..elsewhere, revision: 0 })
  expect attest(edit desk, third_period, "boyd") fails :earlier_missing
}
