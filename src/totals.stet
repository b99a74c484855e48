// What a committee's reports add up to, from the start of the election.
import ./money { Usd }
import ./report { DonorId, Report, Transfer }

// A sum for each donor, in the order that they first appeared.
pub type Tally { pub readonly sums: Map<DonorId, Usd> = Map() }

pub spec fn cents_of(donor: DonorId, rows: [Transfer]) -> Int {
  rows.sum(row => if row.donor == donor { row.amount.units } else { 0 })
}

pub fn Tally.new(rows: [Transfer]) -> Tally {
  claim every donor: DonorId { result.of(donor).units == cents_of(donor, rows) }
  claim every donor: DonorId {
    result.sums.has(donor) == rows.any(row => row.donor == donor)
  }

  var tally = Tally {}
  tally.add(rows)
  tally
}

pub fn Tally.of(self, donor: DonorId) -> Usd { @sums.get(donor) else 0 }

fn Tally.add(edit self, rows: [Transfer]) {
  claim every donor: DonorId {
    @of(donor).units == (old self).of(donor).units + cents_of(donor, rows)
  }

  claim every donor: DonorId {
    @sums.has(donor) == ((old @sums).has(donor) or rows.any(row => row.donor == donor))
  }

  for row in rows { @sums[row.donor] = @of(row.donor) + row.amount }
}

pub spec fn cents_given(donor: DonorId, reports: [Report]) -> Int {
  reports.sum(each => cents_of(donor, each.contributions))
}

pub spec fn cents_refunded(donor: DonorId, reports: [Report]) -> Int {
  reports.sum(each => cents_of(donor, each.refunds))
}

// The first report's opening balance, plus all the money in and out since.
pub spec fn cents_on_hand(reports: [Report]) -> Int {
  (reports.first()?.opening.units else 0) + reports.sum(each => each.cents_moved())
}

pub spec fn is_disclosed(donor: DonorId, reports: [Report]) -> Bool {
  reports.any(each => each.disclosures.any(row => row.donor == donor))
}

pub type Totals {
  pub readonly counted: ProofOnly<List<Report>> = proof_only([]),

  // This is none until a report says what the committee began with.
  pub readonly cash: Usd? = none,
  pub readonly given: Tally = Tally {},
  pub readonly refunded: Tally = Tally {},
  pub readonly disclosed: Set<DonorId> = Set(),
}
  // Every figure is just what the counted reports add up to.
  claim every donor: DonorId { @given.of(donor).units == cents_given(donor, @counted) }
  claim every donor: DonorId { @refunded.of(donor).units == cents_refunded(donor, @counted) }
  claim every donor: DonorId { @disclosed.has(donor) == is_disclosed(donor, @counted) }
  claim (@cash is none) == (@counted.size == 0)
  claim if @cash is some(cash) { cash.units == cents_on_hand(@counted) }

pub fn Totals.new() -> Totals { Totals {} }

// Only the first report's opening balance counts. A later one may have been made wrong by an
// amendment, and mustn't hide that amendment from the periods after it.
pub fn Totals.cash_after(self, next: Report) -> Usd { (@cash else next.opening) + next.cash_flow() }

// Adds the report for the next period. The claims on Totals then say what each figure becomes.
pub fn Totals.add(edit self, next: Report) {
  claim @counted == old @counted + [next]

  @cash = @cash_after(next)
  @given.add(next.contributions)
  @refunded.add(next.refunds)
  for at, row in next.disclosures {
    invariant every donor: DonorId {
      @disclosed.has(donor)
        == ((old @disclosed).has(donor) or next.disclosures[..at].any(done => done.donor == donor))
    }

    @disclosed.add(row.donor)
  }

  @counted = proof_only(@counted + [next])
}
