// Checks one report against the rulebook, and against the totals of the reports before it.
import time
import ./due
import ./finding { Finding }
import ./money { Usd }
import ./report { DonorId, Report, ScheduleKind }
import ./rulebook { Period, Rulebook }
import ./totals { cents_of, Tally, Totals }

spec fn is_over_threshold(donor: DonorId, book: Rulebook, earlier: Totals, next: Report) -> Bool {
  earlier.given.of(donor).units + cents_of(donor, next.contributions)
    > book.disclosure_threshold.units
}

spec fn is_overpaid(donor: DonorId, earlier: Totals, next: Report) -> Bool {
  earlier.refunded.of(donor).units + cents_of(donor, next.refunds)
    > earlier.given.of(donor).units + cents_of(donor, next.contributions)
}

spec fn is_over_limit(donor: DonorId, book: Rulebook, earlier: Totals, next: Report) -> Bool {
  earlier.given.of(donor).units
      + cents_of(donor, next.contributions)
      - earlier.refunded.of(donor).units
      - cents_of(donor, next.refunds)
    > book.contribution_limit.units
}

spec fn is_dated_in(period: Period, next: Report) -> Bool {
  every row in next.contributions { period.start <= row.date <= period.end }
    and every row in next.refunds { period.start <= row.date <= period.end }
    and every row in next.spending { period.start <= row.date <= period.end }
}

// Whether nothing shows the report to be untrue.
spec fn is_sound(period: Period, earlier: Totals, next: Report) -> Bool {
  (earlier.cash is none or earlier.cash == next.opening)
    and is_dated_in(period, next)
    and every row in next.refunds { not is_overpaid(row.donor, earlier, next) }
}

spec fn flagged(found: Finding) -> DonorId? {
  match found {
    :crossed_threshold(donor, _) | :above_threshold(donor, _) => donor
    else => none
  }
}

pub fn findings(book: Rulebook, period: Period, earlier: Totals, next: Report) -> List<Finding> {
  // It finds all that README.md says it should, with the right amounts, and nothing else.
  claim every found: Finding {
    result.has(found) == due.is_due(found, book, period, earlier.counted, next)
  }

  // Splitting a gift, within a report or across several, doesn't get a donor past the threshold.
  claim every gift in next.contributions {
    if is_over_threshold(gift.donor, book, earlier, next) {
      any found in result { flagged(found) == gift.donor }
    }
  }

  // Nobody who is at or under the threshold is flagged.
  claim every found in result {
    if flagged(found) is some(donor) { is_over_threshold(donor, book, earlier, next) }
  }

  // Cash can't appear or vanish between two reports without an error.
  claim if earlier.cash is some(carried) and carried != next.opening {
    any found in result { found.must_be_corrected() }
  }

  // Nor can a refund pay someone more than they gave.
  claim every refund in next.refunds {
    if is_overpaid(refund.donor, earlier, next) {
      any found in result { found.must_be_corrected() }
    }
  }

  // Nor can a row belong to another period.
  claim if not is_dated_in(period, next) {
    any found in result { found.must_be_corrected() }
  }

  // Nothing else is an error, so an honest report can always be filed.
  claim if is_sound(period, earlier, next) {
    every found in result { not found.must_be_corrected() }
  }

  // A committee can't be overdrawn, or keep more than the limit from a giver, without saying why.
  claim if totals.cents_on_hand(earlier.counted + [next]) < 0 {
    any found in result { found.must_be_explained() }
  }

  claim every gift in next.contributions {
    if is_over_limit(gift.donor, book, earlier, next) {
      any found in result { found.must_be_explained() }
    }
  }

  about_cash(earlier, next)
    + misdated(period, :contributions, next.contributions.map(row => row.date))
    + misdated(period, :refunds, next.refunds.map(row => row.date))
    + misdated(period, :spending, next.spending.map(row => row.date))
    + excess_refunds(earlier, next)
    + about_givers(book, earlier, next)
}

fn about_cash(earlier: Totals, next: Report) -> List<Finding> {
  claim every each: Finding {
    result.has(each) == due.is_due_for_cash(each, earlier.counted, next)
  }

  var found = List<Finding>()
  if earlier.cash is some(carried) and carried != next.opening {
    found.push(:wrong_opening(next.opening, carried))
  }

  cash = earlier.cash_after(next)
  if cash < 0 { found.push(:overdrawn(cash)) }
  found
}

fn misdated(period: Period, schedule: ScheduleKind, dates: [time.Date]) -> List<Finding> {
  claim every each: Finding {
    result.has(each)
      == (each is :outside_period(kind, row, date)
        and kind == schedule
        and 1 <= row <= dates.size
        and dates[row - 1] == date
        and not (period.start <= date <= period.end))
  }

  claim every each in result { each is :outside_period(_, _, _) }
  claim result.is_empty() == every date in dates { period.start <= date <= period.end }

  var found = List<Finding>()
  for at, date in dates {
    if date < period.start or date > period.end {
      found.push(:outside_period(schedule, at + 1, date))
    }
  }

  found
}

fn excess_refunds(earlier: Totals, next: Report) -> List<Finding> {
  claim every each: Finding {
    result.has(each) == due.is_due_for_refund(each, earlier.counted, next)
  }

  claim every refund in next.refunds {
    if is_overpaid(refund.donor, earlier, next) { result.size > 0 }
  }

  claim every each in result { each is :excess_refund(_, _) }
  claim if result.size > 0 {
    any refund in next.refunds { is_overpaid(refund.donor, earlier, next) }
  }

  gifts = Tally(next.contributions)
  refunds = Tally(next.refunds)
  var found = List<Finding>()
  for donor, refunded in refunds.sums {
    invariant every done: DonorId {
      if refunds.sums.has(done) and not _rest.has(done) and is_overpaid(done, earlier, next) {
        found.size > 0
      }
    }

    invariant every each: Finding {
      found.has(each)
        == (due.is_due_for_refund(each, earlier.counted, next)
          and each is :excess_refund(done, _)
          and not _rest.has(done))
    }

    excess = earlier.refunded.of(donor) + refunded - earlier.given.of(donor) - gifts.of(donor)
    if excess > 0 { found.push(:excess_refund(donor, excess)) }
  }

  found
}

// Where a donor stands at the end of the report's period.
data Standing { donor: DonorId, given_earlier: Usd, given: Usd, refunded: Usd, is_disclosed: Bool }

// A report only answers for the donors who give in it.
fn about_givers(book: Rulebook, earlier: Totals, next: Report) -> List<Finding> {
  claim every each: Finding {
    result.has(each) == due.is_due_for_gift(each, book, earlier.counted, next)
  }

  claim every gift in next.contributions {
    if is_over_threshold(gift.donor, book, earlier, next) {
      any each in result { flagged(each) == gift.donor }
    }
  }

  claim every each in result {
    if flagged(each) is some(donor) { is_over_threshold(donor, book, earlier, next) }
  }

  claim every each in result { not each.must_be_corrected() }
  claim every gift in next.contributions {
    if is_over_limit(gift.donor, book, earlier, next) {
      any each in result { each.must_be_explained() }
    }
  }

  gifts = Tally(next.contributions)
  refunds = Tally(next.refunds)
  disclosed = Set.of(next.disclosures.map(row => row.donor))
  var found = List<Finding>()
  for donor, given in gifts.sums {
    invariant every each: Finding {
      found.has(each)
        == (due.is_due_for_gift(each, book, earlier.counted, next)
          and donor_of(each) is some(done)
          and not _rest.has(done))
    }

    invariant every done: DonorId {
      if gifts.sums.has(done)
          and not _rest.has(done)
          and is_over_threshold(done, book, earlier, next) {
        any each in found { flagged(each) == done }
      }
    }

    invariant every done: DonorId {
      if gifts.sums.has(done) and not _rest.has(done) and is_over_limit(done, book, earlier, next) {
        any each in found { each.must_be_explained() }
      }
    }

    standing = Standing {
      donor,
      given_earlier: earlier.given.of(donor),
      given: earlier.given.of(donor) + given,
      refunded: earlier.refunded.of(donor) + refunds.of(donor),
      is_disclosed: earlier.disclosed.has(donor) or disclosed.has(donor),
    }

    prove disclosed.has(donor) == next.disclosures.any(row => row.donor == donor)
    about = about_giver(book, standing)
    prove every each: Finding {
      about.has(each)
        == (due.is_due_for_gift(each, book, earlier.counted, next) and donor_of(each) == donor)
    }

    found += about
  }

  found
}

spec fn donor_of(found: Finding) -> DonorId? {
  match found {
    :over_limit(donor, _) | :undisclosed(donor) => donor
    else => flagged(found)
  }
}

fn about_giver(book: Rulebook, standing: Standing) -> List<Finding> {
  spec is_over = standing.given > book.disclosure_threshold
  claim if standing.given.units - standing.refunded.units > book.contribution_limit.units {
    any each in result { each.must_be_explained() }
  }

  claim if is_over { result.size > 0 and flagged(result[0]) == standing.donor }
  claim every each in result {
    if flagged(each) is some(who) { who == standing.donor and is_over }
  }

  claim every each: Finding {
    result.has(each)
      == (donor_of(each) == standing.donor and match each {
        :over_limit(_, net) => net.units == standing.given.units - standing.refunded.units
          and net > book.contribution_limit
        :undisclosed(_) => is_over and not standing.is_disclosed
        :crossed_threshold(_, sum) =>
          is_over and sum == standing.given and standing.given_earlier <= book.disclosure_threshold
        :above_threshold(_, sum) =>
          is_over and sum == standing.given and standing.given_earlier > book.disclosure_threshold
        else => false
      })
  }

  Standing { donor, given_earlier, given, refunded, is_disclosed } = standing
  var found = List<Finding>()
  if book.is_over_threshold(given) {
    was_over = book.is_over_threshold(given_earlier)
    found.push(
      if was_over { :above_threshold(donor, given) } else { :crossed_threshold(donor, given) }
    )
    if not is_disclosed { found.push(:undisclosed(donor)) }
  }

  if given - refunded > book.contribution_limit { found.push(:over_limit(donor, given - refunded)) }
  found
}
