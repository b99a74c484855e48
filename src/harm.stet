// The harm that a review must never do. It's worded without src/due.stet, and then proved from it,
// so a slip in what's due would fail here. Like that file, it mustn't call the code that it judges.
import ./due
import ./finding { Finding }
import ./money { Usd }
import ./report { DonorId, Report, ScheduleKind }
import ./rulebook { Period, Rulebook }
import ./totals { cents_given, cents_of, cents_on_hand, Totals }

// Whether it does no harm to find just `all` in `next`.
pub spec fn is_avoided(
  all: [Finding],
  book: Rulebook,
  period: Period,
  earlier: Totals,
  next: Report,
) -> Bool {
  has_error = any found in all { found.must_be_corrected() }
  has_warning = any found in all { found.must_be_explained() }

  // Splitting a gift, within a report or across several, doesn't get a donor past the threshold.
  flags_all_over = every gift in next.contributions {
    if is_over_threshold(gift.donor, book, earlier, next) {
      any found in all { flagged(found) == gift.donor }
    }
  }

  // Nobody who is at or under the threshold is flagged.
  flags_no_other = every found in all {
    if flagged(found) is some(donor) { is_over_threshold(donor, book, earlier, next) }
  }

  // A report that can't be true gets an error. Nothing else is one, so an honest report can always
  // be filed.
  stops_just_untruths = has_error == not is_sound(period, earlier, next)

  // A committee can't be overdrawn, or keep more than the limit from a giver, without saying why.
  asks_why = if cents_on_hand(earlier.counted + [next]) < 0
      or any gift in next.contributions { is_over_limit(gift.donor, book, earlier, next) } {
    has_warning
  }

  flags_all_over and flags_no_other and stops_just_untruths and asks_why
}

// No cash has appeared or vanished since the last report, no row belongs to another period, and no
// refund pays someone more than they gave.
spec fn is_sound(period: Period, earlier: Totals, next: Report) -> Bool {
  (earlier.cash is none or earlier.cash == next.opening)
    and is_dated_in(period, next)
    and every row in next.refunds { not is_overpaid(row.donor, earlier, next) }
}

spec fn is_over_threshold(donor: DonorId, book: Rulebook, earlier: Totals, next: Report) -> Bool {
  earlier.given.of(donor).units + cents_of(donor, next.contributions)
    > book.disclosure_threshold.units
}

spec fn is_overpaid(donor: DonorId, earlier: Totals, next: Report) -> Bool {
  earlier.refunded.of(donor).units + cents_of(donor, next.refunds)
    > earlier.given.of(donor).units + cents_of(donor, next.contributions)
}

spec fn is_over_limit(donor: DonorId, book: Rulebook, earlier: Totals, next: Report) -> Bool {
  earlier.given.of(donor).units
      + cents_of(donor, next.contributions)
      - earlier.refunded.of(donor).units
      - cents_of(donor, next.refunds)
    > book.contribution_limit.units
}

spec fn is_dated_in(period: Period, next: Report) -> Bool {
  every row in next.contributions { period.start <= row.date <= period.end }
    and every row in next.refunds { period.start <= row.date <= period.end }
    and every row in next.spending { period.start <= row.date <= period.end }
}

spec fn flagged(found: Finding) -> DonorId? {
  match found {
    :crossed_threshold(donor, _) | :above_threshold(donor, _) => donor
    else => none
  }
}

// ## The proof

// A total that's too large for a finding to hold is never due, so the proof needs these to fit. A
// review would panic on one that didn't.
spec fn fits(cents: Int) -> Bool { Int.min_value() <= cents <= Int.max_value() }

pub spec fn excess_fits(donor: DonorId, so_far: [Report]) -> Bool {
  fits(-due.cents_kept(donor, so_far))
}

pub spec fn gifts_fit(donor: DonorId, so_far: [Report]) -> Bool {
  fits(cents_given(donor, so_far)) and fits(due.cents_kept(donor, so_far))
}

pub proof fn is_avoided_by_what_is_due(
  all: [Finding],
  book: Rulebook,
  period: Period,
  earlier: Totals,
  next: Report,
) {
  spec so_far = earlier.counted + [next]

  require every found: Finding {
    all.has(found) == due.is_due(found, book, period, earlier.counted, next)
  }

  require fits(cents_on_hand(so_far))
  require every refund in next.refunds { excess_fits(refund.donor, so_far) }
  require every gift in next.contributions { gifts_fit(gift.donor, so_far) }

  claim is_avoided(all, book, period, earlier, next)

  // Each step names the finding that heads off one harm.
  prove every gift in next.contributions {
    given = Usd.units(cents_given(gift.donor, so_far))
    if is_over_threshold(gift.donor, book, earlier, next) {
      all.has(:crossed_threshold(gift.donor, given)) or all.has(:above_threshold(gift.donor, given))
    }
  }

  prove if earlier.cash is some(carried) and carried != next.opening {
    all.has(:wrong_opening(next.opening, carried))
  }

  prove every refund in next.refunds {
    excess = Usd.units(-due.cents_kept(refund.donor, so_far))
    if is_overpaid(refund.donor, earlier, next) { all.has(:excess_refund(refund.donor, excess)) }
  }

  prove every kind: ScheduleKind {
    every at, date in due.dates_in(kind, next) {
      period.start <= date <= period.end or all.has(:outside_period(kind, at + 1, date))
    }
  }

  prove if cents_on_hand(so_far) < 0 { all.has(:overdrawn(Usd.units(cents_on_hand(so_far)))) }
  prove every gift in next.contributions {
    net = Usd.units(due.cents_kept(gift.donor, so_far))
    if is_over_limit(gift.donor, book, earlier, next) { all.has(:over_limit(gift.donor, net)) }
  }
}
