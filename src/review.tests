import ./helpers { date, disclosure, payment, sample_rulebook, transfer }
import ./money { Amount, Balance }
import ./report { Payment, Transfer }

fn found_in(next: Report, after: [Report] = []) -> List<Finding> {
  var earlier = Totals()
  for filed in after { earlier.add(filed) }
  book = sample_rulebook()
  findings(book, book.periods[0], earlier, next)
}

fn from_ann(gifts: [Amount], refunds: [Amount] = [], opening: Balance = 0) -> Report {
  Report {
    opening,
    contributions: gifts.map(amount => transfer("ann", amount)),
    refunds: refunds.map(amount => transfer("ann", amount)),
    disclosures: [disclosure("ann")],
  }
}

test "small gifts are flagged once they pass the threshold, and not when they equal it" {
  expect found_in(from_ann([100, 50, 50])) == []
  expect found_in(from_ann([100, 50, 50, 0.01])) == [:crossed_threshold("ann", 200.01)]
}

test "gifts in earlier reports count toward the threshold" {
  expect found_in(from_ann([1], opening: 200), after: [from_ann([200])])
    == [:crossed_threshold("ann", 201)]
  expect found_in(from_ann([1], opening: 201), after: [from_ann([201])])
    == [:above_threshold("ann", 202)]
  expect found_in(Report { opening: 201 }, after: [from_ann([201])]) == []
}

test "a flagged donor has to be disclosed, in this report or an earlier one" {
  bare = Report { ..from_ann([300]), disclosures: [disclosure("bo")] }
  expect found_in(bare) == [:crossed_threshold("ann", 300), :undisclosed("ann")]
  expect found_in(bare, after: [from_ann([])]) == [:crossed_threshold("ann", 300)]
}

test "a refund counts toward the limit, but doesn't hide a donor" {
  expect found_in(from_ann([600, 400.01])).has(:over_limit("ann", 1000.01))
  expect found_in(from_ann([600, 400.01], refunds: [0.01])) == [:crossed_threshold("ann", 1000.01)]
  expect found_in(from_ann([300], refunds: [300])) == [:crossed_threshold("ann", 300)]
}

test "a donor can't be refunded more than they gave in the election" {
  first = from_ann([50], refunds: [20], opening: 100)
  expect found_in(from_ann([], refunds: [30], opening: 130), after: [first]) == []
  expect found_in(from_ann([], refunds: [30, 1], opening: 130), after: [first])
    == [:excess_refund("ann", 1)]
}

test "a report opens with the cash that's carried forward" {
  expect found_in(Report { opening: 49 }, after: [from_ann([50])]) == [:wrong_opening(49, 50)]
}

test "spending more than there is leaves the committee overdrawn" {
  expect found_in(Report { opening: 10, spending: [payment(10)] }) == []
  expect found_in(Report { opening: 10, spending: [payment(10.01)] }) == [:overdrawn(-0.01)]
}

test "every row is dated in the period, whose first and last days count" {
  days = ["2025-12-31", "2026-01-01", "2026-03-31", "2026-04-01"].map(day => date(day))
  transfers = days.map(day => Transfer { date: day, donor: "ann", amount: 1 })
  spending = days.map(day => Payment { ..payment(1), date: day })
  found = found_in(Report { opening: 4, contributions: transfers, refunds: transfers, spending })
  schedule: ScheduleKind = each(:contributions, :refunds, :spending)
  expect found.size == 6
  expect found.has(:outside_period(schedule, 1, days[0]))
    and found.has(:outside_period(schedule, 4, days[3]))
}
