// Compares the desk with the slow model, over random runs of filings, amendments and renames.
import time
import ./audit { Disagreement }
import ./draft { Draft }
import ./finding { Finding }
import ./helpers { disclosure, payment, sample_rulebook }
import ./history { History }
import ./model { Change, Entry, Item, Model, Papers, refund_dollars, Step, Who }
import ./money { Usd }
import ./report { Payment, Report, Transfer }
import ./state { draft_of, empty_desk, explain_and_file, State }
import ./totals { Totals }
import ./turn { Turn }

test "findings, totals and disagreements match the model" (steps: List<Step>) {
  compare_with_model(steps)
}

// A random run is often refused before it has later reports to upset, so this starts with a year's.
test "so they do when a whole year is amended" (steps: List<Step>) {
  year: List<List<Item>> = [
    [:gift(:ann, :medium), :gift(:bo, :large), :disclose(:bo)],
    [:gift(:ann, :small), :gift(:bo, :medium)],
    [:refund(:ann), :spend(:large), :spend(:large)],
    [:gift(:ann, :large), :gift(:bo, :small), :refund(:bo)],
  ]
  compare_with_model(
    year.map(items => Step { amends: none, items, misstates_opening: false, restates: false })
      + steps
  )
}

fn compare_with_model(steps: [Step]) {
  var desk = empty_desk(), expected = Model {}
  for step in steps {
    entry = expected.entry_for(step)
    open = enter(desk, entry)
    prediction = expected.predict(entry) else {
      expect explain_and_file(edit desk, open) fails :has_errors
      continue
    }

    before = desk.history("ames")
    accepted = explain_and_file(edit desk, open)
    filed = desk.history("ames")
    expected = prediction.model

    expect_filings(filed, expected)
    expect_other_rows_kept(filed, before, entry.quarter)
    expect_totals(filed, expected)
    expect_disagreements(filed, accepted.later, expected, entry.quarter)
    receipts = prediction.restated.map(period => filed.current[period].receipt)
    expect accepted.restated == if entry.restates { some(receipts) } else { none }
  }
}

// ## Entering a draft

fn enter(desk: State, entry: Entry) -> Draft {
  date = sample_rulebook().periods[entry.quarter].start
  var open = draft_of(desk, entry.quarter, report_of(entry.papers, date))
  if entry.restates { open.set_restating(true) }
  if entry.renames is some(from) { rename(edit open, entry.papers, from) }
  open
}

fn report_of(papers: Papers, date: time.Date) -> Report {
  var filled = Report { opening: Usd(papers.opening) }
  for item in papers.items {
    match item {
      :gift(who, sum) =>
        filled.contributions.push(Transfer { date, donor: who.name, amount: Usd(sum.dollars) })
      :refund(who) =>
        filled.refunds.push(Transfer { date, donor: who.name, amount: Usd(refund_dollars) })
      :spend(sum) => filled.spending.push(Payment { ..payment(Usd(sum.dollars)), date })
      :disclose(who) => filled.disclosures.push(disclosure(who.name))
    }
  }

  filled
}

fn rename(edit open: Draft, papers: Papers, from: Who) {
  var large_work = Turn("ames", :large_work)
  rows = papers.items.count(item => item.renamed(from) != item)
  if rows == 0 {
    expect open.rename(from.name, from.other().name, edit large_work) fails :unknown_donor
  } else {
    expect open.rename(from.name, from.other().name, edit large_work) == rows
  }
}

// ## Comparing what was filed

fn expect_filings(filed: History, expected: Model) {
  expect filed.current.map(each => each.receipt.version)
    == expected.attested.map(each => each.version)
  for period, each in filed.current {
    expect as_set(each.remarks.map(remark => remark.finding)) == expected.attested[period].findings
    expect each.report.opening == Usd(expected.quarters[period].opening)
  }
}

fn expect_other_rows_kept(filed: History, before: History, edited: Size) {
  for period, each in filed.current {
    if period == edited { continue }
    expect each.report == Report { ..before.current[period].report, opening: each.report.opening }
  }
}

fn expect_totals(filed: History, expected: Model) {
  sums = filed.totals_before(expected.quarters.size)
  expect sums.cash == Usd(expected.cash())
  for who in Who.all {
    expect sums.given.of(who.name) == Usd(expected.given(who))
    expect sums.refunded.of(who.name) == Usd(expected.refunded(who))
  }
}

// ATTEST lists the later reports that disagree, and AUDIT lists them all.
fn expect_disagreements(
  filed: History,
  later: [Frozen<Disagreement>],
  expected: Model,
  edited: Size,
) {
  changes = expected.changes()
  expect as_changes(later) == changes.filter(change => change.period > edited)
  expect as_changes(audit.disagreements(sample_rulebook(), Totals(), filed.current)) == changes
}

fn as_changes(listed: [Frozen<Disagreement>]) -> List<Change> {
  listed.map(each => Change {
    period: each.period,
    version: each.version,
    added: as_set(each.added),
    gone: as_set(each.gone),
  })
}

fn as_set(findings: [Finding]) -> Set<Finding> {
  expect Set.of(findings).size == findings.size  // None is listed twice.
  Set.of(findings)
}
