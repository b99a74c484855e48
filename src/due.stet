// README.md's table of findings, as definitions for claims. They read the reports' own rows, and
// mustn't call the code that they judge.
import time
import ./finding { Finding }
import ./report { DonorId, Report, ScheduleKind, Transfer }
import ./rulebook { Period, Rulebook }
import ./totals { cents_given, cents_on_hand, cents_refunded, is_disclosed }

// Whether a review has to find this in `next`, which follows the `earlier` reports.
pub spec fn is_due(
  found: Finding,
  book: Rulebook,
  period: Period,
  earlier: [Report],
  next: Report,
) -> Bool {
  is_due_for_cash(found, earlier, next)
    or is_due_for_date(found, period, next)
    or is_due_for_refund(found, earlier, next)
    or is_due_for_gift(found, book, earlier, next)
}

pub spec fn is_due_for_cash(found: Finding, earlier: [Report], next: Report) -> Bool {
  match found {
    :wrong_opening(stated, carried) => earlier.size > 0
      and stated == next.opening
      and carried.units == cents_on_hand(earlier)
      and stated != carried
    :overdrawn(cash) => cash.units == cents_on_hand(earlier + [next]) and cash.units < 0
    else => false
  }
}

pub spec fn is_due_for_date(found: Finding, period: Period, next: Report) -> Bool {
  found is :outside_period(schedule, row, date)
    and dates_in(schedule, next).get(row - 1) == date
    and not (period.start <= date <= period.end)
}

pub spec fn is_due_for_refund(found: Finding, earlier: [Report], next: Report) -> Bool {
  found is :excess_refund(donor, excess)
    and appears_in(donor, next.refunds)
    and excess.units == -cents_kept(donor, earlier + [next])
    and excess.units > 0
}

pub spec fn is_due_for_gift(
  found: Finding,
  book: Rulebook,
  earlier: [Report],
  next: Report,
) -> Bool {
  so_far = earlier + [next]
  threshold = book.disclosure_threshold.units
  match found {
    :over_limit(donor, net) => appears_in(donor, next.contributions)
      and net.units == cents_kept(donor, so_far)
      and net.units > book.contribution_limit.units
    :undisclosed(donor) => appears_in(donor, next.contributions)
      and cents_given(donor, so_far) > threshold
      and not is_disclosed(donor, so_far)
    :crossed_threshold(donor, given) => appears_in(donor, next.contributions)
      and given.units == cents_given(donor, so_far)
      and cents_given(donor, earlier) <= threshold < given.units
    :above_threshold(donor, given) => appears_in(donor, next.contributions)
      and given.units == cents_given(donor, so_far)
      and cents_given(donor, earlier) > threshold
      and given.units > threshold
    else => false
  }
}

pub spec fn dates_in(schedule: ScheduleKind, of: Report) -> [time.Date] {
  match schedule {
    :contributions => of.contributions.map(row => row.date)
    :refunds => of.refunds.map(row => row.date)
    :spending => of.spending.map(row => row.date)
    :disclosures => []
  }
}

pub spec fn appears_in(donor: DonorId, rows: [Transfer]) -> Bool {
  rows.any(row => row.donor == donor)
}

pub spec fn cents_kept(donor: DonorId, reports: [Report]) -> Int {
  cents_given(donor, reports) - cents_refunded(donor, reports)
}
