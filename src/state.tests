// Compares the desk with a slow model, over random runs of filings and amendments. The model keeps
// only each quarter's latest papers, and works every figure out afresh in whole dollars.
import time
import ./audit
import ./finding { Finding }
import ./helpers { disclosure, payment, sample_rulebook, transfer }
import ./money { Usd }
import ./quota { default_quota }
import ./reply
import ./report { Disclosure, Payment, Report, Transfer }
import ./totals { Totals }
import ./turn { Turn }

// Few donors and round sums make totals land on the threshold and the limit.
type Who = ann | bo

table Sum | dollars: Int {
  small   | 100
  medium  | 200
  large   | 900
}

type Item = gift(Who, Sum) | refund(Who) | spend(Sum) | disclose(Who)

type Quarter = Int where 0 <= it < 4

data Step {
  amends: Quarter?,
  items: List<Item>,
  misstates_opening: Bool,
  restates: Bool,
  renames: Who? = none,  // Once the items are entered, this donor gets the other's id.
}

data Papers { opening: Int, items: List<Item> }

const refund_dollars = 100

fn Item.cash(self) -> Int {
  match self {
    :gift(_, sum) => sum.dollars
    :refund(_) => -refund_dollars
    :spend(sum) => -sum.dollars
    :disclose(_) => 0
  }
}

fn Item.given_by(self, who: Who) -> Int {
  if self is :gift(giver, sum) and giver == who { sum.dollars } else { 0 }
}

fn Who.other(self) -> Who {
  if self is :ann { :bo } else { :ann }
}

fn Item.renamed(self, from: Who) -> Item {
  match self {
    :gift(who, sum) if who == from => :gift(from.other(), sum)
    :refund(who) if who == from => :refund(from.other())
    :disclose(who) if who == from => :disclose(from.other())
    else => self
  }
}

fn model_cash(quarters: [Papers]) -> Int {
  quarters[0].opening + quarters.sum(papers => papers.items.sum(item => item.cash()))
}

// What should be found in the last of these quarters.
fn model_findings(quarters: [Papers]) -> Set<Finding> {
  earlier = quarters[..quarters.size - 1]
  last = quarters[quarters.size - 1]
  items = quarters.flat_map(papers => papers.items)
  var found = Set<Finding>()
  if earlier.size > 0 and last.opening != model_cash(earlier) {
    found.add(:wrong_opening(Usd(last.opening), Usd(model_cash(earlier))))
  }

  if model_cash(quarters) < 0 { found.add(:overdrawn(Usd(model_cash(quarters)))) }
  for who in Who.all {
    given = items.sum(item => item.given_by(who))
    lately = last.items.sum(item => item.given_by(who))
    net = given - refund_dollars * items.count(item => item == :refund(who))
    if net < 0 and last.items.has(:refund(who)) { found.add(:excess_refund(who.name, Usd(-net))) }
    if lately == 0 { continue }
    if net > 1000 { found.add(:over_limit(who.name, Usd(net))) }
    if given > 200 and not items.has(:disclose(who)) { found.add(:undisclosed(who.name)) }
    if given - lately > 200 { found.add(:above_threshold(who.name, Usd(given))) }
    if given - lately <= 200 < given { found.add(:crossed_threshold(who.name, Usd(given))) }
  }

  found
}

fn fill_in(edit open: Draft, papers: Papers, date: time.Date) {
  var filled = Report { opening: Usd(papers.opening) }
  for item in papers.items {
    match item {
      :gift(who, sum) =>
        filled.contributions.push(Transfer { date, donor: who.name, amount: Usd(sum.dollars) })
      :refund(who) =>
        filled.refunds.push(Transfer { date, donor: who.name, amount: Usd(refund_dollars) })
      :spend(sum) => filled.spending.push(Payment { ..payment(Usd(sum.dollars)), date })
      :disclose(who) => filled.disclosures.push(disclosure(who.name))
    }
  }

  open.set_opening(filled.opening)
  set_schedules(edit open, filled)
}

fn set_schedules(edit open: Draft, filled: Report) {
  open.set_schedule(:contributions(filled.contributions))
  open.set_schedule(:refunds(filled.refunds))
  open.set_schedule(:spending(filled.spending))
  open.set_schedule(:disclosures(filled.disclosures))
}

// Files or amends a quarter, and explains every warning.
fn submit(
  edit desk: State,
  quarter: Size,
  papers: Papers,
  committee: Str = "ames",
  restates: Bool = false,
  renames: Who? = none,
) -> Acceptance {
  book = sample_rulebook()
  var open =
    desk.filing(committee, quarter, none).map(filed => Draft.amending(filed)) else Draft(quarter, 0)
  fill_in(edit open, papers, book.periods[quarter].start)
  if restates { open.set_restating(true) }
  if renames is some(from) { rename(edit open, papers, from) }
  explain_and_file(edit desk, committee, open, "Noted.")
}

fn rename(edit open: Draft, papers: Papers, from: Who) {
  var large_work = Turn("ames", :large_work)
  rows = papers.items.count(item => item.renamed(from) != item)
  if rows == 0 {
    expect open.rename(from.name, from.other().name, edit large_work) fails :unknown_donor
  } else {
    expect open.rename(from.name, from.other().name, edit large_work) == rows
  }
}

fn explain_and_file(edit desk: State, committee: Str, take open: Draft, why: Text) -> Acceptance {
  book = sample_rulebook()
  var large_work = Turn(committee, :large_work)
  checked = open.validate(book, desk.history(committee), edit large_work)
  for number in 1..=checked.count(remark => remark.finding.severity() is :warning) {
    open.explain(number, why)
  }

  _ = open.validate(book, desk.history(committee), edit large_work)
  desk.file(
    committee,
    open,
    Attestation { closing: open.report.closing(), signer: "Pat" },
    List.filled_by(open.filing_count(), at => "id-{at}"),
    Moment.epoch(),
    default_quota,
  )
}

// What was found in a quarter's latest version when it was attested.
data Attested { version: Int, findings: Set<Finding> }

// A disagreement whose findings are in no order.
data Change { period: Int, version: Int, added: Set<Finding>, gone: Set<Finding> }

fn model_changes(quarters: [Papers], attested: [Attested]) -> List<Change> {
  var changes = List<Change>()
  for period, Attested { version, findings } in attested {
    now = model_findings(quarters[..period + 1])
    if now == findings { continue }
    changes.push(Change {
      period,
      version,
      added: now.difference(findings),
      gone: findings.difference(now),
    })
  }

  changes
}

// What the later quarters that disagree would be restated as, by position.
fn model_restatements(quarters: [Papers], attested: [Attested], amended: Int) -> Map<Int, Papers> {
  var restated = Map<Int, Papers>()
  for later in amended + 1..quarters.size {
    if model_findings(quarters[..later + 1]) == attested[later].findings { continue }
    restated[later] = Papers { ..quarters[later], opening: model_cash(quarters[..later]) }
  }

  restated
}

fn as_set(findings: [Finding]) -> Set<Finding> {
  expect Set.of(findings).size == findings.size  // None is listed twice.
  Set.of(findings)
}

fn as_changes(listed: [Disagreement]) -> List<Change> {
  listed.map(each => Change {
    period: each.period,
    version: each.version,
    added: as_set(each.added),
    gone: as_set(each.gone),
  })
}

fn compare_with_model(steps: [Step]) {
  var desk = State {}, model = List<Papers>(), attested = List<Attested>()
  for step in steps {
    quarter = min(step.amends else 3, model.size)
    carried = if quarter == 0 { 0 } else { model_cash(model[..quarter]) }
    papers = Papers {
      opening: if step.misstates_opening { carried + 100 } else { carried },
      items: step.items,
    }

    restates = step.restates and quarter < model.size
    renames = step.renames
    corrected = Papers {
      ..papers,
      items: papers.items.map(item => if renames is some(from) {
        item.renamed(from)
      } else {
        item
      }),
    }

    var next = model[..quarter] + [corrected] + model[min(quarter + 1, model.size)..]
    restated = if restates { model_restatements(next, attested, quarter) } else { Map() }
    for later, restatement in restated { next[later] = restatement }

    periods = [quarter] + restated.keys()
    expected = periods.map(period => model_findings(next[..period + 1]))
    if expected.any(all => all.any(found => found is :wrong_opening(_, _) | :excess_refund(_, _))) {
      expect submit(
        edit desk,
        quarter,
        papers,
        restates: restates,
        renames: renames,
      ) fails :has_errors
      continue
    }

    before = desk.history("ames")
    accepted = submit(edit desk, quarter, papers, restates: restates, renames: renames)
    model = next
    attested.grow_to(model.size, Attested { version: 0, findings: Set() })
    for at, period in periods {
      attested[period] = Attested { version: attested[period].version + 1, findings: expected[at] }
    }

    filed = desk.history("ames")
    expect filed.current.map(each => each.receipt.version) == attested.map(each => each.version)
    for period, each in filed.current {
      expect as_set(each.remarks.map(remark => remark.finding)) == attested[period].findings
      expect each.report.opening == Usd(model[period].opening)
      if period == quarter { continue }
      expect each.report == Report { ..before.current[period].report, opening: each.report.opening }
    }

    receipts = restated.keys().map(period => filed.current[period].receipt)
    expect accepted.restated == if restates { some(receipts) } else { none }
    sums = filed.totals_before(model.size)
    expect sums.cash == Usd(model_cash(model))
    items = model.flat_map(each => each.items)
    for who in Who.all {
      expect sums.given.of(who.name) == Usd(items.sum(item => item.given_by(who)))
      expect sums.refunded.of(who.name)
        == Usd(refund_dollars * items.count(item => item == :refund(who)))
    }

    // ATTEST lists the later reports that disagree, and AUDIT lists them all.
    changes = model_changes(model, attested)
    expect as_changes(accepted.later) == changes.filter(change => change.period > quarter)
    expect as_changes(audit.disagreements(sample_rulebook(), Totals(), filed.current)) == changes
  }
}

test "findings, totals and disagreements match the model" (steps: List<Step>) {
  compare_with_model(steps)
}

// A random run is often refused before it has later reports to upset, so this starts with a year's.
test "so they do when a whole year is amended" (steps: List<Step>) {
  year: List<List<Item>> = [
    [:gift(:ann, :medium), :gift(:bo, :large), :disclose(:bo)],
    [:gift(:ann, :small), :gift(:bo, :medium)],
    [:refund(:ann), :spend(:large), :spend(:large)],
    [:gift(:ann, :large), :gift(:bo, :small), :refund(:bo)],
  ]
  compare_with_model(
    year.map(items => Step { amends: none, items, misstates_opening: false, restates: false })
      + steps
  )
}

test "the store refuses a change that alters or removes a filing" {
  var before = State {}
  _ = submit(edit before, 0, Papers { opening: 5, items: [] })

  var after = copy before, tx = saved_state.fake_tx("", Moment.epoch())
  if each(true, false) {
    after.filings.remove(("ames", 0, 1))
  } else {
    _ = after.filings.update(("ames", 0, 1), filed => filed.edit_value(each => {
      each.report.opening = 6
    }))
  }

  saved_state.run_rules(before, after, edit tx)
  expect tx.broken_rule is not none
}

test "a rulebook can be corrected until the first filing" {
  var desk = State {}
  stricter = Rulebook { ..sample_rulebook(), disclosure_threshold: 50 }
  expect desk.adopt(stricter)
  expect desk.adopt(sample_rulebook())
  _ = submit(edit desk, 0, Papers { opening: 0, items: [] })
  expect not desk.adopt(stricter)
}

test "a committee that has used up its room for amendments can still file its next report" {
  var desk = State {}
  nil = Papers { opening: 0, items: [] }
  _ = submit(edit desk, 0, nil)
  _ = submit(edit desk, 0, Papers { opening: 0, items: List.filled(20_000, Item.disclose(:ann)) })
  large = desk.filing("ames", 0, 2) else panic("it was just filed")
  for version in 3..=100 { desk.filings.insert(("ames", 0, version), large) }

  // That's 99 amendments of 20,000 lines, which leaves room for one more.
  _ = submit(edit desk, 1, nil)
  _ = submit(edit desk, 1, Papers { opening: 0, items: List.filled(20_000, Item.disclose(:ann)) })
  expect submit(edit desk, 1, nil) fails :over_quota
  expect submit(edit desk, 2, nil).receipt.version == 1
}

test "a small amendment counts as 100 lines, and only toward its own committee's quota" {
  var desk = State {}
  nil = Papers { opening: 0, items: [] }
  for _ in 0..2 { _ = submit(edit desk, 0, nil) }
  small = desk.filing("ames", 0, 2) else panic("it was just filed")
  for version in 3..=20_000 { desk.filings.insert(("ames", 0, version), small) }

  _ = submit(edit desk, 1, nil)
  _ = submit(edit desk, 1, nil)
  expect submit(edit desk, 1, nil) fails :over_quota
  for committee in ["am", "ames-2", "boyd"] {
    for version in 1..=2 {
      expect submit(edit desk, 0, nil, committee).receipt.version == version
    }
  }
}

type Width = short | middling | longest

fn Width.text(self, most: Int) -> Text {
  "x".repeat(match self {
    :short => 1
    :middling => most / 3
    :longest => most
  })
}

// Which schedules an amendment has, and how long its texts are. Each giver gets two warnings.
data Bulk {
  has_gifts: Bool,
  has_refunds: Bool,
  has_spending: Bool,
  has_disclosures: Bool,
  id: Width,
  label: Width,
  explanation: Width,
}

// Amends an empty report with 100 rows in each schedule that it has.
fn desk_with_amendment(bulk: Bulk) -> State {
  var desk = State {}, filled = Report { opening: 0 }
  _ = submit(edit desk, 0, Papers { opening: 0, items: [] })
  label = bulk.label.text(200)
  for row in 0..100 {
    id = "{bulk.id.text(61)}{row}"
    if bulk.has_gifts { filled.contributions.push(transfer("a{id}", 2_000)) }
    if bulk.has_gifts and bulk.has_refunds { filled.refunds.push(transfer("a{id}", 1)) }
    if bulk.has_spending {
      filled.spending.push(Payment { ..payment(1), payee: label, purpose: label })
    }

    if bulk.has_disclosures {
      filled.disclosures.push(Disclosure {
        donor: "b{id}",
        name: label,
        address: label,
        occupation: label,
      })
    }
  }

  var open = Draft.amending(desk.filing("ames", 0, 1) else panic("it was just filed"))
  set_schedules(edit open, filled)
  _ = explain_and_file(edit desk, "ames", open, bulk.explanation.text(500))
  desk
}

// SHOW prints all that a filing holds, so this also covers a column that's added later.
test "whatever an amendment holds, it uses a line of the quota for every 200 bytes" (bulk: Bulk) {
  desk = desk_with_amendment(bulk)
  filed = desk.filing("ames", 0, 2) else panic("it was just filed")
  shown = reply.filing(sample_rulebook(), filed).lines.sum(line => line.size)
  expect shown <= 200 * desk.quota_used("ames")
}

test "an amendment whose texts are of an ordinary length uses just its rows and findings" {
  desk = desk_with_amendment(Bulk {
    has_gifts: true,
    has_refunds: true,
    has_spending: true,
    has_disclosures: true,
    id: :middling,
    label: :middling,
    explanation: :short,
  })

  expect desk.quota_used("ames") == 400 + 300
}

test "a draft can't leave a gap in the periods or the versions, whatever it was checked against" {
  var desk = State {}, other = State {}
  nil = Papers { opening: 0, items: [] }
  for _ in 0..2 { _ = submit(edit other, 0, nil) }
  _ = submit(edit desk, 0, nil)
  _ = submit(edit desk, 1, nil)
  _ = submit(edit other, 1, nil)

  // Each draft is cleared, since it's given the revision that `desk` has.
  first = other.filing("ames", 0, none) else panic("it was just filed")
  elsewhere = other.history("ames")
  by = Attestation { closing: 0, signer: "Pat" }
  var large_work = Turn("ames", :large_work)
  var third_version = Draft.amending(first)
  _ = third_version.validate(
    sample_rulebook(),
    History { ..elsewhere, revision: 2 },
    edit large_work,
  )
  expect desk.file(
    "ames",
    third_version,
    by,
    ["id"],
    Moment.epoch(),
    default_quota,
  ) fails :superseded

  var third_period = Draft(2, 0)
  _ = third_period.validate(
    sample_rulebook(),
    History { ..elsewhere, revision: 0 },
    edit large_work,
  )
  expect desk.file(
    "boyd",
    third_period,
    by,
    ["id"],
    Moment.epoch(),
    default_quota,
  ) fails :earlier_missing
}

test "restatements are over the quota just if one of them would be when filed in turn" {
  var desk = State {}
  nil = Papers { opening: 0, items: [] }
  for quarter in 0..4 { _ = submit(edit desk, quarter, nil) }

  // This leaves room for that many more amendments, and four are needed.
  room = each(0..=5)
  last = desk.filing("ames", 3, 1) else panic("it was just filed")
  for version in 2..=20_001 - room {
    desk.add("ames", Filing { ..last.value, receipt: Receipt { ..last.receipt, version } })
  }

  filings = desk.revision("ames")
  raised = Papers { opening: 1, items: [] }
  if room >= 4 {
    expect submit(edit desk, 0, raised, restates: true).restated?.size == 3
  } else {
    expect submit(edit desk, 0, raised, restates: true) fails :over_quota
    expect desk.revision("ames") == filings
  }
}
