import ./helpers { date, filing, payment, sample_rulebook, transfer }
import ./report { Payment, Transfer }

// Restates what disagrees once the first quarter is amended to `first`.
fn restated_after(
  first: Report,
  later: [Frozen<Filing>],
  given: Explanations = Map(),
) -> List<Frozen<Restatement>> {
  var sums = Totals()
  sums.add(first)
  upset = audit.disagreements(sample_rulebook(), sums, later)
  restate_all(sample_rulebook(), sums, later, upset, given)
}

fn with_gift(opening: Balance, day: Str, donor: Text) -> Report {
  Report { opening, contributions: [Transfer { ..transfer(donor, 300), date: date(day) }] }
}

test "only a report that disagrees is restated, with its rows and the findings that are now due" {
  third = with_gift(0, "2026-07-01", "ann")
  later = [filing(1, Report { opening: 10 }), filing(2, third)]
  [restated] = restated_after(Report { opening: 10 }, later) else panic("Q2 agrees")
  expect restated.period() == 2 and restated.version == 2
  expect restated.report() == Report { ..third, opening: 10 }
  expect restated.remarks.map(remark => remark.finding)
    == [:crossed_threshold("ann", 300), :undisclosed("ann")]
}

test "a warning has what was given for it in its own period, or else what was filed there" {
  overdrawn = Finding.overdrawn(-5)
  later = [
    filing(1, Report { opening: 1 }, [Remark { finding: overdrawn, explanation: "filed in Q2" }]),
    filing(2, Report { opening: 1 }, [Remark { finding: overdrawn, explanation: "filed in Q3" }]),
    filing(3, Report { opening: 1 }, [Remark { finding: :overdrawn(-6), explanation: "other" }]),
  ]
  var given = Explanations()
  given[Subject { period: 0, finding: overdrawn }] = "given for Q1"
  given[Subject { period: 2, finding: overdrawn }] = "given for Q3"
  expect restated_after(Report { opening: -5 }, later, given).flat_map(each => each.remarks) == [
    Remark { finding: overdrawn, explanation: "filed in Q2" },
    Remark { finding: overdrawn, explanation: "given for Q3" },
    Remark { finding: overdrawn, explanation: none },
  ]
}

test "a restatement can't close out of range, or open there" {
  furthest: Balance = 10_000_000_000_000_000
  raising = [filing(1, with_gift(0, "2026-04-01", "ann"))]
  expect restated_after(Report { opening: furthest - 300 }, raising).size == 1
  expect restated_after(Report { opening: furthest - 299.99 }, raising) fails :closing_out_of_range

  spent = Payment { ..payment(300), date: date("2026-04-01") }
  spending = [filing(1, Report { opening: 0, spending: [spent] })]
  expect restated_after(Report { opening: -furthest }, spending) fails :closing_out_of_range
  expect restated_after(
    with_gift(furthest, "2026-01-01", "ann"),
    spending,
  ) fails :closing_out_of_range
}
