// Works out the versions that bring later reports back into step with an amendment.
import ./audit { agrees, Disagreement }
import ./due
import ./finding { Explanations, Finding, has_finding, Remark, Subject }
import ./history { are_next_periods, Filing, reports_of }
import ./money { Balance, Usd }
import ./refusal { Refusal }
import ./report { DonorId, Report }
import ./review
import ./rulebook { Rulebook }
import ./totals { cents_given, cents_on_hand, cents_refunded, is_disclosed, Totals }

// The next version of a filing. It has no rows of its own, so it can't change any.
pub data Restatement {
  replaces: Frozen<Filing>,
  cause: Frozen<Disagreement>,  // How that filing would disagree if it were left as it is.
  version: Int,
  opening: Balance,
  remarks: List<Remark>,
}

pub fn Restatement.period(self) -> Size { @replaces.receipt.period }

pub fn Restatement.report(self) -> Report { Report { ..@replaces.report, opening: @opening } }

pub fn Restatement.closing(self) -> Usd { @opening + @replaces.report.cash_flow() }

// Whether it says truly why it's needed, is the next version, opens with the cash that the
// `earlier` reports leave, and has the findings that are now due.
pub spec fn Restatement.follows(self, book: Rulebook, earlier: [Report]) -> Bool {
  @cause.describes(book, earlier, @replaces)
    and @version == @replaces.receipt.version + 1
    and @opening.units == cents_on_hand(earlier)
    and money.is_balance(@opening.units + @replaces.report.cents_moved())
    and book.periods.get(@period()) is some(period)
    and every found: Finding {
      has_finding(@remarks, found) == due.is_due(found, book, period, earlier, @report())
    }
}

// Whether `stored` has its opening balance and remarks, and just the rows that it replaces.
pub spec fn Restatement.is_filed_as(self, stored: Filing) -> Bool {
  stored.receipt.period == @period()
    and stored.report == Report { ..@replaces.report, opening: @opening }
    and stored.remarks == @remarks
}

// Whether each remark has what was `given` for it in this period, or else what was filed with it.
pub spec fn Restatement.is_explained_by(self, given: Explanations) -> Bool {
  every remark in @remarks {
    about = Subject { period: @period(), finding: remark.finding }
    if given.has(about) {
      remark.explanation == given.get(about)
    } else {
      @replaces.answers(about, remark.explanation)
    }
  }
}

// Whether `listed` restates each of the `later` filings that disagrees, once and in order, and has
// nothing else.
pub spec fn are_restatements(
  listed: [Frozen<Restatement>],
  book: Rulebook,
  earlier: [Report],
  later: [Frozen<Filing>],
) -> Bool {
  are_in_order(listed)
    and every each in listed {
      at = each.period() - earlier.size
      0 <= at < later.size
        and each.replaces == later[at]
        and each.follows(book, earlier + reports_of(later[..at]))
    }
    and every at, filed in later {
      agrees(book, earlier + reports_of(later[..at]), filed)
        == not listed.any(each => each.period() == filed.receipt.period)
    }
}

pub spec fn are_in_order(listed: [Frozen<Restatement>]) -> Bool {
  every at in 0..listed.size, before in 0..at { listed[before].period() < listed[at].period() }
}

// Whether the report would open and close in a balance's range, once it's restated after `earlier`.
spec fn fits_after(earlier: [Report], filed: Report) -> Bool {
  money.is_balance(cents_on_hand(earlier))
    and money.is_balance(cents_on_hand(earlier) + filed.cents_moved())
}

// Whether that's so for each of the `later` filings that disagrees.
pub spec fn all_fit(book: Rulebook, earlier: [Report], later: [Frozen<Filing>]) -> Bool {
  every at, filed in later {
    agrees(book, earlier + reports_of(later[..at]), filed)
      or fits_after(earlier + reports_of(later[..at]), filed.report)
  }
}

// Restates each of the `later` filings that's listed in `upset`. `sums` covers the periods before
// the first of them.
pub fn restate_all(
  book: Rulebook,
  take sums: Totals,
  later: [Frozen<Filing>],
  upset: [Frozen<Disagreement>],
  given: Explanations,
) -> List<Frozen<Restatement>> {
  spec earlier = old sums.counted
  spec is_true_list = audit.is_audit(upset, book, earlier, later)
  proved require sums.counted.size > 0 and are_next_periods(sums.counted, later)
  claim if is_true_list {
    if all_fit(book, earlier, later) {
      succeeds and are_restatements(result, book, earlier, later)
    } else {
      fails :closing_out_of_range
    }
  }

  claim if succeeds {
    every each in result { each.is_explained_by(given) }
  }

  prove if is_true_list { audit.has_upset_periods(upset, book, earlier, later) } by {
    audit.lists_each_upset_period(upset, book, earlier, later)
  }

  var restated = List<Frozen<Restatement>>()
  for at, filing in later {
    invariant sums.counted == earlier + reports_of(later[..at])
    invariant if is_true_list {
      all_fit(book, earlier, later[..at]) and are_restatements(restated, book, earlier, later[..at])
    }

    if upset.first_where(each => each.period == filing.receipt.period) is some(cause) {
      restated.push(Frozen.of(restate(book, sums, filing, cause, given)))
    }

    // No total depends on a later report's opening balance, so the old version will do.
    sums.add(filing.report)
  }

  restated
}

fn restate(
  book: Rulebook,
  earlier: Totals,
  replaces: Frozen<Filing>,
  cause: Frozen<Disagreement>,
  given: Explanations,
) -> Restatement {
  claim if fits_after(earlier.counted, replaces.report) {
    succeeds
  } else {
    fails :closing_out_of_range
  }

  claim if succeeds {
    result.replaces == replaces
      and result.is_explained_by(given)
      and if cause.describes(book, earlier.counted, replaces) {
        result.follows(book, earlier.counted)
      }
  }

  carried = earlier.cash else panic("the amended report comes before this one")
  opening = Balance.of(carried) else fail Refusal.closing_out_of_range
  next = Report { ..replaces.report, opening }
  if Balance.of(next.closing()) is none { fail Refusal.closing_out_of_range }

  period = replaces.receipt.period
  filed = replaces.explanations()
  remarks = review.findings(book, book.periods[period], earlier, next).map(found => {
    about = Subject { period, finding: found }
    Remark { finding: found, explanation: given.get(about) else filed.get(about) }
  })

  Restatement { replaces, cause, version: replaces.receipt.version + 1, opening, remarks }
}

// Whether `after` is what the `later` filings become, once `listed` have replaced some of them.
pub spec fn are_replaced(
  later: [Frozen<Filing>],
  listed: [Frozen<Restatement>],
  after: [Frozen<Filing>],
) -> Bool {
  after.size == later.size and every at, filed in later {
    if listed.any(each => each.period() == filed.receipt.period) {
      listed.any(each => each.period() == filed.receipt.period and each.is_filed_as(after[at]))
    } else {
      after[at] == filed
    }
  }
}

pub spec fn has_same_rows(one: Report, other: Report) -> Bool {
  one.contributions == other.contributions
    and one.refunds == other.refunds
    and one.spending == other.spending
    and one.disclosures == other.disclosures
}

// Each restatement was worked out from the old versions before it. That it still agrees after their
// new versions, and upsets no other report, is what lets one pass do the whole job.
pub proof fn leaves_all_in_step(
  listed: [Frozen<Restatement>],
  book: Rulebook,
  earlier: [Report],
  later: [Frozen<Filing>],
  after: [Frozen<Filing>],
) {
  require earlier.size > 0, are_next_periods(earlier, later)
  require are_restatements(listed, book, earlier, later), are_replaced(later, listed, after)
  claim every at, filed in after { has_same_rows(filed.report, later[at].report) }
  claim every at, filed in after { agrees(book, earlier + reports_of(after[..at]), filed) }

  prove every at, filed in after { has_same_rows(filed.report, later[at].report) }
  prove every at in 0..after.size {
    agrees(book, earlier + reports_of(after[..at]), after[at])
  } by {
    // It agrees after the old versions, and the new ones differ only in their opening balances.
    prove agrees(book, earlier + reports_of(later[..at]), after[at])
    later_openings_are_ignored(
      book,
      earlier + reports_of(later[..at]),
      earlier + reports_of(after[..at]),
      after[at],
    )
  }
}

spec fn differ_in_later_openings(one: [Report], other: [Report]) -> Bool {
  one.size == other.size > 0
    and one[0].opening == other[0].opening
    and every at in 0..one.size { has_same_rows(one[at], other[at]) }
}

proof fn later_openings_are_ignored(book: Rulebook, one: [Report], other: [Report], filed: Filing) {
  require differ_in_later_openings(one, other), agrees(book, one, filed)
  claim agrees(book, other, filed)

  have_same_totals(one, other)
  have_same_totals(one + [filed.report], other + [filed.report])
}

proof fn have_same_totals(one: [Report], other: [Report]) {
  require differ_in_later_openings(one, other)
  claim cents_on_hand(one) == cents_on_hand(other)
  claim every donor: DonorId { cents_given(donor, one) == cents_given(donor, other) }
  claim every donor: DonorId { cents_refunded(donor, one) == cents_refunded(donor, other) }
  claim every donor: DonorId { is_disclosed(donor, one) == is_disclosed(donor, other) }

  if one.size > 1 {
    have_same_totals(one[..one.size - 1], other[..other.size - 1])
  }
}
