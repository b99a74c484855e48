// A slow model of the desk, which src/model_comparison.tests compares it with. It keeps only each
// quarter's latest papers, and works every figure out afresh in whole dollars. It mustn't call the
// code that it checks, so it imports nothing but two types.
import ./finding { Finding }
import ./money { Usd }

// Few donors and round sums make totals land on the threshold and the limit.
pub type Who = ann | bo

pub table Sum | dollars: Int {
  small       | 100
  medium      | 200
  large       | 900
}

pub type Item = gift(Who, Sum) | refund(Who) | spend(Sum) | disclose(Who)

type Quarter = Int where 0 <= it < 4

pub data Step {
  amends: Quarter?,
  items: List<Item>,
  misstates_opening: Bool,
  restates: Bool,
  renames: Who? = none,  // Once the items are entered, this donor gets the other's id.
}

pub data Papers { opening: Int, items: List<Item> }

pub const refund_dollars = 100

fn Item.cash(self) -> Int {
  match self {
    :gift(_, sum) => sum.dollars
    :refund(_) => -refund_dollars
    :spend(sum) => -sum.dollars
    :disclose(_) => 0
  }
}

fn Item.given_by(self, who: Who) -> Int {
  if self is :gift(giver, sum) and giver == who { sum.dollars } else { 0 }
}

pub fn Who.other(self) -> Who {
  if self is :ann { :bo } else { :ann }
}

pub fn Item.renamed(self, from: Who) -> Item {
  match self {
    :gift(who, sum) if who == from => :gift(from.other(), sum)
    :refund(who) if who == from => :refund(from.other())
    :disclose(who) if who == from => :disclose(from.other())
    else => self
  }
}

fn cash_after(quarters: [Papers]) -> Int {
  quarters[0].opening + quarters.sum(papers => papers.items.sum(item => item.cash()))
}

// What should be found in the last of these quarters.
fn findings_in(quarters: [Papers]) -> Set<Finding> {
  earlier = quarters[..quarters.size - 1]
  last = quarters[quarters.size - 1]
  items = quarters.flat_map(papers => papers.items)
  var found = Set<Finding>()
  if earlier.size > 0 and last.opening != cash_after(earlier) {
    found.add(:wrong_opening(Usd(last.opening), Usd(cash_after(earlier))))
  }

  if cash_after(quarters) < 0 { found.add(:overdrawn(Usd(cash_after(quarters)))) }
  for who in Who.all {
    given = items.sum(item => item.given_by(who))
    lately = last.items.sum(item => item.given_by(who))
    net = given - refund_dollars * items.count(item => item == :refund(who))
    if net < 0 and last.items.has(:refund(who)) { found.add(:excess_refund(who.name, Usd(-net))) }
    if lately == 0 { continue }
    if net > 1000 { found.add(:over_limit(who.name, Usd(net))) }
    if given > 200 and not items.has(:disclose(who)) { found.add(:undisclosed(who.name)) }
    if given - lately > 200 { found.add(:above_threshold(who.name, Usd(given))) }
    if given - lately <= 200 < given { found.add(:crossed_threshold(who.name, Usd(given))) }
  }

  found
}

// What was found in a quarter's latest version when it was attested.
pub data Attested { version: Int, findings: Set<Finding> }

// A disagreement whose findings are in no order.
pub data Change { period: Int, version: Int, added: Set<Finding>, gone: Set<Finding> }

pub data Model { quarters: List<Papers> = [], attested: List<Attested> = [] }

pub fn Model.cash(self) -> Int { cash_after(@quarters) }

fn Model.items(self) -> List<Item> { @quarters.flat_map(papers => papers.items) }

pub fn Model.given(self, who: Who) -> Int { @items().sum(item => item.given_by(who)) }

pub fn Model.refunded(self, who: Who) -> Int {
  refund_dollars * @items().count(item => item == :refund(who))
}

pub fn Model.changes(self) -> List<Change> {
  var changes = List<Change>()
  for period, Attested { version, findings } in @attested {
    now = findings_in(@quarters[..period + 1])
    if now == findings { continue }
    changes.push(Change {
      period,
      version,
      added: now.difference(findings),
      gone: findings.difference(now),
    })
  }

  changes
}

// What a treasurer enters for a step, given what's on file.
pub data Entry { quarter: Size, papers: Papers, restates: Bool, renames: Who? }

pub fn Model.entry_for(self, step: Step) -> Entry {
  quarter = min(step.amends else 3, @quarters.size)
  carried = if quarter == 0 { 0 } else { cash_after(@quarters[..quarter]) }
  Entry {
    quarter,
    papers: Papers {
      opening: if step.misstates_opening { carried + 100 } else { carried },
      items: step.items,
    },
    restates: step.restates and quarter < @quarters.size,
    renames: step.renames,
  }
}

fn Entry.final_papers(self) -> Papers {
  from = @renames else return @papers
  Papers { ..@papers, items: @papers.items.map(item => item.renamed(from)) }
}

// `restated` has the later quarters that are filed along with an entry.
pub data Prediction { model: Model, restated: List<Int> }

// Returns none if the entry has to be refused for its errors.
pub fn Model.predict(self, entry: Entry) -> Prediction? {
  quarter = entry.quarter
  var quarters =
    @quarters[..quarter] + [entry.final_papers()] + @quarters[min(quarter + 1, @quarters.size)..]
  restated = if entry.restates { restatements(quarters, @attested, quarter) } else { Map() }
  for later, papers in restated { quarters[later] = papers }

  var attested = @attested
  attested.grow_to(quarters.size, Attested { version: 0, findings: Set() })
  for period in [quarter] + restated.keys() {
    findings = findings_in(quarters[..period + 1])
    if findings.any(found => found is :wrong_opening(_, _) | :excess_refund(_, _)) { return none }
    attested[period] = Attested { version: attested[period].version + 1, findings }
  }

  Prediction { model: Model { quarters, attested }, restated: restated.keys() }
}

// What the later quarters that disagree would be restated as, by position.
fn restatements(quarters: [Papers], attested: [Attested], amended: Int) -> Map<Int, Papers> {
  var restated = Map<Int, Papers>()
  for later in amended + 1..quarters.size {
    if findings_in(quarters[..later + 1]) == attested[later].findings { continue }
    restated[later] = Papers { ..quarters[later], opening: cash_after(quarters[..later]) }
  }

  restated
}
