// What a committee's reports add up to, from the start of the election.
import ./money { Usd }
import ./report { DonorId, Report, Transfer }

// A sum for each donor, in the order that they first appeared.
pub type Tally { pub readonly sums: Map<DonorId, Usd> = Map() }

pub spec fn cents_of(donor: DonorId, rows: [Transfer]) -> Int {
  rows.sum(row => if row.donor == donor { row.amount.units } else { 0 })
}

pub fn Tally.new(rows: [Transfer]) -> Tally {
  claim every donor: DonorId { result.of(donor).units == cents_of(donor, rows) }
  claim every row in rows { result.sums.has(row.donor) }

  var tally = Tally {}
  tally.add(rows)
  tally
}

pub fn Tally.of(self, donor: DonorId) -> Usd { @sums.get(donor) else 0 }

fn Tally.add(edit self, rows: [Transfer]) {
  claim every donor: DonorId {
    @of(donor).units == (old self).of(donor).units + cents_of(donor, rows)
  }

  claim every row in rows { @sums.has(row.donor) }

  for row in rows { @sums[row.donor] = @of(row.donor) + row.amount }
}

pub type Totals {
  // This is none until a report says what the committee began with.
  pub readonly cash: Usd? = none,
  pub readonly given: Tally = Tally {},
  pub readonly refunded: Tally = Tally {},
  pub readonly disclosed: Set<DonorId> = Set(),
}

pub fn Totals.new() -> Totals { Totals {} }

// Only the first report's opening balance counts. A later one may have been made wrong by an
// amendment, and mustn't hide that amendment from the periods after it.
pub fn Totals.cash_after(self, next: Report) -> Usd { (@cash else next.opening) + next.cash_flow() }

// Adds the report for the next period.
pub fn Totals.add(edit self, next: Report) {
  // Each gift and each refund counts once, and toward its own donor alone.
  claim every donor: DonorId {
    @given.of(donor).units == (old @given).of(donor).units + cents_of(donor, next.contributions)
  }

  claim every donor: DonorId {
    @refunded.of(donor).units == (old @refunded).of(donor).units + cents_of(donor, next.refunds)
  }

  // No cent of cash appears or goes missing.
  claim @cash is some(cash)
    and cash.units
      == (old @cash else next.opening).units
        + next.contributions.sum(gift => gift.amount.units)
        - next.refunds.sum(refund => refund.amount.units)
        - next.spending.sum(payment => payment.amount.units)

  @cash = @cash_after(next)
  @given.add(next.contributions)
  @refunded.add(next.refunds)
  for row in next.disclosures { @disclosed.add(row.donor) }
}
