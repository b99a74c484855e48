// Finds the filed reports that an amendment has left out of step.
import ./due
import ./finding { Finding, has_finding }
import ./history { are_next_periods, Filing, reports_of }
import ./report { Report }
import ./review
import ./rulebook { Rulebook }
import ./totals { Totals }

// A report agrees if validating it now would find just what was found when it was attested.
pub data Disagreement { period: Size, version: Int, added: List<Finding>, gone: List<Finding> }

// Whether a filed report should get this finding, now that it follows the `earlier` reports.
spec fn is_due_now(found: Finding, book: Rulebook, earlier: [Report], filed: Filing) -> Bool {
  book.periods.get(filed.receipt.period) is some(period)
    and due.is_due(found, book, period, earlier, filed.report)
}

pub spec fn agrees(book: Rulebook, earlier: [Report], filed: Filing) -> Bool {
  every found: Finding {
    is_due_now(found, book, earlier, filed) == has_finding(filed.remarks, found)
  }
}

pub spec fn Disagreement.describes(self, book: Rulebook, earlier: [Report], filed: Filing) -> Bool {
  @period == filed.receipt.period and @version == filed.receipt.version and every found: Finding {
    is_due = is_due_now(found, book, earlier, filed)
    was_attested = has_finding(filed.remarks, found)
    @added.has(found) == (is_due and not was_attested)
      and @gone.has(found) == (was_attested and not is_due)
  }
}

// Whether `listed` describes each of the `later` filings that doesn't agree, once and in order, and
// has nothing else.
pub spec fn is_audit(
  listed: [Frozen<Disagreement>],
  book: Rulebook,
  earlier: [Report],
  later: [Frozen<Filing>],
) -> Bool {
  filed = later.last() else return listed.is_empty()
  between = later[..later.size - 1]
  if agrees(book, earlier + reports_of(between), filed) {
    return is_audit(listed, book, earlier, between)
  }

  listed.last() is some(entry)
    and entry.describes(book, earlier + reports_of(between), filed)
    and is_audit(listed[..listed.size - 1], book, earlier, between)
}

// Whether `listed` has an entry for a later period just if that period's report disagrees, and that
// entry describes it.
pub spec fn has_upset_periods(
  listed: [Frozen<Disagreement>],
  book: Rulebook,
  earlier: [Report],
  later: [Frozen<Filing>],
) -> Bool {
  every at, filed in later {
    agrees(book, earlier + reports_of(later[..at]), filed)
        == not listed.any(entry => entry.period == filed.receipt.period)
      and every entry in listed {
        if entry.period == filed.receipt.period {
          entry.describes(book, earlier + reports_of(later[..at]), filed)
        }
      }
  }
}

pub proof fn lists_each_upset_period(
  listed: [Frozen<Disagreement>],
  book: Rulebook,
  earlier: [Report],
  later: [Frozen<Filing>],
) {
  require is_audit(listed, book, earlier, later), are_next_periods(earlier, later)
  claim every entry in listed { entry.period < earlier.size + later.size }
  claim has_upset_periods(listed, book, earlier, later)

  if later.last() is some(filed) {
    between = later[..later.size - 1]
    if agrees(book, earlier + reports_of(between), filed) {
      lists_each_upset_period(listed, book, earlier, between)
    } else {
      lists_each_upset_period(listed[..listed.size - 1], book, earlier, between)
    }
  }
}

// `sums` covers the periods before the first of `later`.
pub fn disagreements(
  book: Rulebook,
  take sums: Totals,
  later: [Frozen<Filing>],
) -> List<Frozen<Disagreement>> {
  claim is_audit(result, book, old sums.counted, later)

  var found = List<Frozen<Disagreement>>()
  for at, filing in later {
    invariant sums.counted == old sums.counted + reports_of(later[..at])
    invariant is_audit(found, book, old sums.counted, later[..at])

    period = filing.receipt.period
    now = review.findings(book, book.periods[period], sums, filing.report)
    attested = filing.remarks.map(remark => remark.finding)
    added = without(now, attested)
    gone = without(attested, now)
    prove every each: Finding {
      now.has(each) == is_due_now(each, book, sums.counted, filing)
    }

    prove agrees(book, sums.counted, filing) == (added.is_empty() and gone.is_empty())
    prove Disagreement { period, version: filing.receipt.version, added, gone }.describes(
      book, sums.counted, filing,
    )
    if not added.is_empty() or not gone.is_empty() {
      found.push(Frozen.of(Disagreement { period, version: filing.receipt.version, added, gone }))
    }

    sums.add(filing.report)
  }

  found
}

fn without(findings: [Finding], unwanted: [Finding]) -> List<Finding> {
  claim every each: Finding {
    result.has(each) == (findings.has(each) and not unwanted.has(each))
  }

  excluded = Set.of(unwanted)
  findings.filter(each => not excluded.has(each))
}
