import ./helpers { disclosure, filing, sample_rulebook, transfer }

fn Draft.validate_first(edit self) {
  var large_work = Turn("ames", :large_work)
  _ = @validate(sample_rulebook(), History {}, edit large_work)
}

// Its one warning, that Ann isn't disclosed, is explained.
fn ready_draft() -> Draft {
  var draft = Draft(0, 0)
  draft.set_schedule(:contributions([transfer("ann", 300)]))
  draft.validate_first()
  draft.explain(1, "Asked twice.")
  draft.validate_first()
  draft
}

test "a draft that was never validated can't be attested" {
  expect Draft(0, 0).clearance(0, 0) fails :not_validated
}

test "any edit needs another validation, even one that changes nothing" {
  var draft = ready_draft()
  match each(0..6) {
    0 => draft.set_opening(0)
    1 => draft.set_schedule(:contributions([transfer("ann", 300)]))
    2 => draft.set_schedule(:refunds([]))
    3 => draft.set_schedule(:spending([]))
    4 => draft.set_schedule(:disclosures([disclosure("bo")]))
    else => draft.explain(1, "Asked three times.")
  }

  expect draft.clearance(0, 300) fails :not_validated
  draft.validate_first()
  expect draft.clearance(0, 300).remarks.size == 2
}

test "an error or an unexplained warning stops a filing" {
  var draft = ready_draft()
  draft.set_schedule(:refunds([transfer("bo", 5)]))
  draft.validate_first()
  expect draft.clearance(0, 295) fails :has_errors

  draft.set_schedule(:contributions([transfer("bo", 300)]))
  draft.validate_first()
  expect draft.clearance(0, 295) fails :unexplained
}

test "so does a filing since the validation, or the wrong closing balance" {
  expect ready_draft().clearance(1, 300) fails :stale_validation
  expect ready_draft().clearance(0, 300.01) fails :wrong_closing
}

test "a draft doesn't keep the explanations of warnings that have gone" {
  var draft = Draft(0, 0)
  for donor in ["ann", "bo", "cy"] {
    draft.set_schedule(:contributions([transfer(donor, 300)]))
    draft.validate_first()
    draft.explain(1, "Asked twice.")
  }

  expect draft.explanations.size == 1
}

test "a validation that there's no room for leaves the last one in force" {
  var draft = ready_draft()
  draft.set_schedule(:disclosures(List.filled(100_000, disclosure("bo"))))
  draft.validate_first()

  var other_session = Turn("ames", :large_work)
  expect other_session.try_take()
  expect draft.validate_first() fails :busy
  other_session.let_go()
  expect draft.clearance(0, 300).remarks.size == 2
}

test "findings and explanations count toward a draft's footprint for as long as it keeps them" {
  var draft = ready_draft()
  expect draft.bytes.total() == 103 + 200 + "Asked twice.".size
  draft.explain(1, "Asked.")
  draft.set_schedule(:contributions([]))
  expect draft.bytes.total() == 200 + "Asked.".size
  draft.validate_first()
  expect draft.bytes.total() == 0
}

// ## Restating

fn Draft.validate_against(edit self, filed: History) -> Validation {
  var large_work = Turn("ames", :large_work)
  @validate(sample_rulebook(), filed, edit large_work)
}

// Three empty quarters, which open with 0.00.
fn empty_quarters() -> History {
  History { revision: 3, current: List.filled_by(3, at => filing(at, Report { opening: 0 })) }
}

// It leaves each of those quarters overdrawn, and has explained that for each.
fn restating_draft() -> Draft {
  var draft = Draft.amending(empty_quarters().current[0])
  draft.set_opening(-5)
  draft.set_restating(true)
  _ = draft.validate_against(empty_quarters())
  for number in 1..=3 { draft.explain(number, "Reason {number}.") }
  _ = draft.validate_against(empty_quarters())
  draft
}

fn restated_explanations(checked: Validation) -> List<Explanation?> {
  checked.restatements().flat_map(each => each.remarks.map(remark => remark.explanation))
}

test "the same warning in several periods is explained separately in each" {
  checked = restating_draft().clearance(3, -5)
  expect checked.remarks == [finding.Remark { finding: :overdrawn(-5), explanation: "Reason 1." }]
  expect restated_explanations(checked) == [some("Reason 2."), some("Reason 3.")]
}

test "turning restating on or off is an edit, and only an amendment can" {
  var draft = restating_draft(), original = Draft(0, 0)
  is_on = each(true, false)
  draft.set_restating(is_on)
  expect draft.clearance(3, -5) fails :not_validated
  expect original.set_restating(is_on) fails :not_amendment
}

test "what was written for a restatement lasts until a validation doesn't find its warning" {
  var draft = restating_draft()
  draft.set_restating(false)
  draft.set_restating(true)
  expect draft.validate_against(empty_quarters()).count(remark => remark.is_unexplained()) == 0

  draft.set_restating(false)
  expect draft.validate_against(empty_quarters()).effect is :upsets(_)
  draft.set_restating(true)
  expect restated_explanations(draft.validate_against(empty_quarters())) == [none, none]
  expect draft.clearance(3, -5) fails :unexplained
}

test "a draft is left unvalidated if a filing since has taken a restatement out of range" {
  var draft = restating_draft(), filed = empty_quarters()
  draft.set_opening(10_000_000_000_000_000)
  _ = draft.validate_against(filed)
  filed.current.push(filing(3, Report { opening: 0, contributions: [transfer("ann", 1)] }))
  filed.revision += 1
  expect draft.validate_against(filed) fails :closing_out_of_range
  expect draft.clearance(4, 10_000_000_000_000_000) fails :not_validated
}

test "a restatement's rows, findings and explanations count toward a draft's footprint" {
  var draft = restating_draft(), filed = empty_quarters()

  // Each quarter has a warning, and the later two have two findings in their disagreements.
  findings = 3 * (100 + "Reason 1.".size) + 2 * 200
  expect draft.bytes.total() == findings
  disclosing = Report { opening: 0, disclosures: [disclosure("bo")] }
  filed.current[2] = filing(2, disclosing)
  _ = draft.validate_against(filed)
  expect draft.bytes.total() == findings + footprint.of_report(disclosing)

  draft.set_restating(false)
  _ = draft.validate_against(filed)
  expect draft.bytes.total() == 100 + "Reason 1.".size + 2 * 200
}
