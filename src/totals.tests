import ./helpers { payment, transfer }

test "a donor's gifts and refunds are totaled across reports" {
  var sums = Totals()
  sums.add(Report {
    opening: 0,
    contributions: [transfer("ann", 0.10), transfer("bo", 5), transfer("ann", 0.20)],
  })

  sums.add(Report {
    opening: 5.30,
    contributions: [transfer("ann", 1)],
    refunds: [transfer("bo", 2)],
  })

  expect sums.given.of("ann") == 1.30 and sums.refunded.of("ann") == 0
  expect sums.given.of("bo") == 5 and sums.refunded.of("bo") == 2
}

test "cash is carried from the first opening balance, whatever a later report says" {
  var sums = Totals()
  sums.add(Report { opening: 100, contributions: [transfer("ann", 50)], spending: [payment(30)] })
  sums.add(Report { opening: 999, refunds: [transfer("ann", 5)] })
  expect sums.cash == 115
}
