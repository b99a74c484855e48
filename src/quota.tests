// Tests how filings are charged, at the default quota. src/scenes/quota.tests has the replies.
import ./helpers { disclosure, payment, sample_rulebook, transfer }
import ./reply
import ./report { Disclosure, Payment }
import ./state { draft_of, empty_desk, explain_and_file, nil, repeat_latest, State, submit }

test "a committee that has used up its room for amendments can still file its next report" {
  var desk = empty_desk()
  large = Report { opening: 0, disclosures: List.filled(20_000, disclosure("ann")) }
  _ = submit(edit desk, 0, nil)
  _ = submit(edit desk, 0, large)
  repeat_latest(edit desk, 0, times: 98)

  // That's 99 amendments of 20,000 rows, which leaves room for one more.
  _ = submit(edit desk, 1, nil)
  _ = submit(edit desk, 1, large)
  expect submit(edit desk, 1, nil) fails :over_quota
  expect submit(edit desk, 2, nil).receipt.version == 1
}

test "a small amendment is charged 100, and only toward its own committee's quota" {
  var desk = empty_desk()
  for _ in 0..2 { _ = submit(edit desk, 0, nil) }
  repeat_latest(edit desk, 0, times: 19_998)

  // That's 19,999 amendments, which leaves room for one more.
  _ = submit(edit desk, 1, nil)
  _ = submit(edit desk, 1, nil)
  expect submit(edit desk, 1, nil) fails :over_quota
  for committee in ["am", "ames-2", "boyd"] {
    for version in 1..=2 {
      expect submit(edit desk, 0, nil, committee).receipt.version == version
    }
  }
}

test "restatements are over the quota just if one of them would be when filed in turn" {
  var desk = empty_desk()
  for quarter in 0..4 { _ = submit(edit desk, quarter, nil) }

  // This leaves room for that many more amendments, and four are needed.
  room = each(0..=5)
  repeat_latest(edit desk, 3, times: 20_000 - room)

  receipts = desk.receipts("ames")
  var raised = draft_of(desk, 0, Report { opening: 1 })
  raised.set_restating(true)
  if room >= 4 {
    expect explain_and_file(edit desk, raised).restated?.size == 3
  } else {
    expect explain_and_file(edit desk, raised) fails :over_quota
    expect desk.receipts("ames") == receipts
  }
}

type Width = short | middling | longest

fn Width.text(self, most: Int) -> Text {
  "x".repeat(match self {
    :short => 1
    :middling => most / 3
    :longest => most
  })
}

// Which schedules an amendment has, and how long its texts are. Each giver gets two warnings.
data Bulk {
  has_gifts: Bool,
  has_refunds: Bool,
  has_spending: Bool,
  has_disclosures: Bool,
  id: Width,
  label: Width,
  explanation: Width,
}

// Amends an empty report with 100 rows in each schedule that it has.
fn desk_with_amendment(bulk: Bulk) -> State {
  var desk = empty_desk(), filled = Report { opening: 0 }
  _ = submit(edit desk, 0, nil)
  label = bulk.label.text(200)
  for row in 0..100 {
    id = "{bulk.id.text(61)}{row}"
    if bulk.has_gifts { filled.contributions.push(transfer("a{id}", 2_000)) }
    if bulk.has_gifts and bulk.has_refunds { filled.refunds.push(transfer("a{id}", 1)) }
    if bulk.has_spending {
      filled.spending.push(Payment { ..payment(1), payee: label, purpose: label })
    }

    if bulk.has_disclosures {
      filled.disclosures.push(Disclosure {
        donor: "b{id}",
        name: label,
        address: label,
        occupation: label,
      })
    }
  }

  open = draft_of(desk, 0, filled)
  _ = explain_and_file(edit desk, open, why: bulk.explanation.text(500))
  desk
}

// SHOW prints all that a filing holds, so this also covers a column that's added later.
test "whatever an amendment holds, it's charged at least one for every 200 bytes" (bulk: Bulk) {
  desk = desk_with_amendment(bulk)
  filed = desk.filing("ames", 0, 2) else panic("it was just filed")
  shown = reply.filing(sample_rulebook(), filed).lines.sum(line => line.size)
  expect shown <= 200 * desk.quota_used("ames")
}

test "an amendment whose texts are of an ordinary length uses just its rows and findings" {
  desk = desk_with_amendment(Bulk {
    has_gifts: true,
    has_refunds: true,
    has_spending: true,
    has_disclosures: true,
    id: :middling,
    label: :middling,
    explanation: :short,
  })

  expect desk.quota_used("ames") == 400 + 300
}
