// Finds the filed reports that an amendment has left out of step.
import ./finding { Finding }
import ./history { Filing }
import ./review
import ./rulebook { Rulebook }
import ./totals { Totals }

// A report agrees if validating it now would find just what was found when it was attested.
pub data Disagreement { period: Size, version: Int, added: List<Finding>, gone: List<Finding> }

// `sums` covers the periods before the first of `later`.
pub fn disagreements(
  book: Rulebook,
  take sums: Totals,
  later: [Frozen<Filing>],
) -> List<Disagreement> {
  var found = List<Disagreement>()
  for filing in later {
    period = filing.receipt.period
    now = review.findings(book, book.periods[period], sums, filing.report)
    attested = filing.remarks.map(remark => remark.finding)
    added = without(now, attested)
    gone = without(attested, now)
    if not added.is_empty() or not gone.is_empty() {
      found.push(Disagreement { period, version: filing.receipt.version, added, gone })
    }

    sums.add(filing.report)
  }

  found
}

fn without(findings: [Finding], unwanted: [Finding]) -> List<Finding> {
  excluded = Set.of(unwanted)
  findings.filter(each => not excluded.has(each))
}
