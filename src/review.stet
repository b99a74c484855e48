// Checks one report against the rulebook, and against the totals of the reports before it.
import time
import ./due
import ./finding { Finding }
import ./harm
import ./money { Usd }
import ./report { DonorId, Report, ScheduleKind }
import ./rulebook { Period, Rulebook }
import ./totals { Tally, Totals }

pub fn findings(book: Rulebook, period: Period, earlier: Totals, next: Report) -> List<Finding> {
  // It finds all that README.md says it should, with the right amounts, and nothing else.
  claim every found: Finding {
    result.has(found) == due.is_due(found, book, period, earlier.counted, next)
  }

  // That's enough to protect those who rely on it, which also checks what counts as due.
  claim harm.is_avoided(result, book, period, earlier, next)

  all = about_cash(earlier, next)
    + misdated(period, :contributions, next.contributions.map(row => row.date))
    + misdated(period, :refunds, next.refunds.map(row => row.date))
    + misdated(period, :spending, next.spending.map(row => row.date))
    + excess_refunds(earlier, next)
    + about_givers(book, earlier, next)
  proof harm.is_avoided_by_what_is_due(all, book, period, earlier, next)
  all
}

fn about_cash(earlier: Totals, next: Report) -> List<Finding> {
  claim every each: Finding {
    result.has(each) == due.is_due_for_cash(each, earlier.counted, next)
  }

  var found = List<Finding>()
  if earlier.cash is some(carried) and carried != next.opening {
    found.push(:wrong_opening(next.opening, carried))
  }

  cash = earlier.cash_after(next)
  if cash < 0 { found.push(:overdrawn(cash)) }
  found
}

fn misdated(period: Period, schedule: ScheduleKind, dates: [time.Date]) -> List<Finding> {
  claim every each: Finding {
    result.has(each)
      == (each is :outside_period(kind, row, date)
        and kind == schedule
        and 1 <= row <= dates.size
        and dates[row - 1] == date
        and not (period.start <= date <= period.end))
  }

  var found = List<Finding>()
  for at, date in dates {
    if date < period.start or date > period.end {
      found.push(:outside_period(schedule, at + 1, date))
    }
  }

  found
}

fn excess_refunds(earlier: Totals, next: Report) -> List<Finding> {
  claim every each: Finding {
    result.has(each) == due.is_due_for_refund(each, earlier.counted, next)
  }

  // It would panic on a total that no finding could hold, and not pass over it.
  claim every refund in next.refunds { harm.excess_fits(refund.donor, earlier.counted + [next]) }

  gifts = Tally(next.contributions)
  refunds = Tally(next.refunds)
  var found = List<Finding>()
  for donor, refunded in refunds.sums {
    invariant every each: Finding {
      found.has(each)
        == (due.is_due_for_refund(each, earlier.counted, next)
          and each is :excess_refund(done, _)
          and not _rest.has(done))
    }

    invariant every done: DonorId {
      if refunds.sums.has(done) and not _rest.has(done) {
        harm.excess_fits(done, earlier.counted + [next])
      }
    }

    excess = earlier.refunded.of(donor) + refunded - earlier.given.of(donor) - gifts.of(donor)
    if excess > 0 { found.push(:excess_refund(donor, excess)) }
  }

  found
}

// Where a donor stands at the end of the report's period.
data Standing { donor: DonorId, given_earlier: Usd, given: Usd, refunded: Usd, is_disclosed: Bool }

// A report only answers for the donors who give in it.
fn about_givers(book: Rulebook, earlier: Totals, next: Report) -> List<Finding> {
  claim every each: Finding {
    result.has(each) == due.is_due_for_gift(each, book, earlier.counted, next)
  }

  // It would panic on a total that no finding could hold, and not pass over it.
  claim every gift in next.contributions { harm.gifts_fit(gift.donor, earlier.counted + [next]) }

  gifts = Tally(next.contributions)
  refunds = Tally(next.refunds)
  disclosed = Set.of(next.disclosures.map(row => row.donor))
  var found = List<Finding>()
  for donor, given in gifts.sums {
    invariant every each: Finding {
      found.has(each)
        == (due.is_due_for_gift(each, book, earlier.counted, next)
          and donor_of(each) is some(done)
          and not _rest.has(done))
    }

    invariant every done: DonorId {
      if gifts.sums.has(done) and not _rest.has(done) {
        harm.gifts_fit(done, earlier.counted + [next])
      }
    }

    standing = Standing {
      donor,
      given_earlier: earlier.given.of(donor),
      given: earlier.given.of(donor) + given,
      refunded: earlier.refunded.of(donor) + refunds.of(donor),
      is_disclosed: earlier.disclosed.has(donor) or disclosed.has(donor),
    }

    prove disclosed.has(donor) == next.disclosures.any(row => row.donor == donor)
    about = about_giver(book, standing)
    prove every each: Finding {
      about.has(each)
        == (due.is_due_for_gift(each, book, earlier.counted, next) and donor_of(each) == donor)
    }

    found += about
  }

  found
}

spec fn donor_of(found: Finding) -> DonorId? {
  match found {
    :over_limit(donor, _) | :undisclosed(donor) => donor
    :crossed_threshold(donor, _) | :above_threshold(donor, _) => donor
    else => none
  }
}

fn about_giver(book: Rulebook, standing: Standing) -> List<Finding> {
  spec is_over = standing.given > book.disclosure_threshold
  claim every each: Finding {
    result.has(each)
      == (donor_of(each) == standing.donor and match each {
        :over_limit(_, net) => net.units == standing.given.units - standing.refunded.units
          and net > book.contribution_limit
        :undisclosed(_) => is_over and not standing.is_disclosed
        :crossed_threshold(_, sum) =>
          is_over and sum == standing.given and standing.given_earlier <= book.disclosure_threshold
        :above_threshold(_, sum) =>
          is_over and sum == standing.given and standing.given_earlier > book.disclosure_threshold
        else => false
      })
  }

  Standing { donor, given_earlier, given, refunded, is_disclosed } = standing
  var found = List<Finding>()
  if book.is_over_threshold(given) {
    was_over = book.is_over_threshold(given_earlier)
    found.push(
      if was_over { :above_threshold(donor, given) } else { :crossed_threshold(donor, given) }
    )
    if not is_disclosed { found.push(:undisclosed(donor)) }
  }

  if given - refunded > book.contribution_limit { found.push(:over_limit(donor, given - refunded)) }
  found
}
