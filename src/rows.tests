fn rewritten(kind: ScheduleKind, lines: [Str]) -> List<Text> {
  var parsed = Report { opening: 0 }
  parsed.set_schedule(parse(kind, lines.map(line => copy line.bytes)))
  write(kind, parsed)
}

test "ids, amounts and spaces are put in one form" {
  expect rewritten(each(:contributions, :refunds), ["2026-01-15, Ann-Lee ,75"])
    == ["2026-01-15,ann-lee,75.00"]
}

test "a cell can hold commas, quotes and accents" {
  paid = `2026-02-01,"Café ""Luz"", Inc.",1000000000.00,catering`
  expect rewritten(:spending, [paid]) == [paid]
  disclosed = `ann,Ann Lee,"4 Elm St, Dover",nurse`
  expect rewritten(:disclosures, [disclosed]) == [disclosed]
}

test "a bad row is reported with its number" {
  (line, why) = each(
    ("", Refusal.bad_row),
    ("2026-01-15,ann", Refusal.bad_row),
    ("2026-01-15,ann,1,000.00", Refusal.bad_row),
    (`2026-01-15,"ann,5`, Refusal.bad_row),
    ("2026-02-30,ann,5", Refusal.bad_date),
    ("2026-01-15,ann lee,5", Refusal.bad_donor),
    ("2026-01-15,,5", Refusal.bad_donor),
  )
  _ = rewritten(:contributions, ["2026-01-15,ann,5", line]) catch bad {
    expect bad == BadRow { number: 2, why }
    return
  }

  panic("the row was accepted")
}

test "an amount is a positive number of whole cents" {
  sum = each("0", "-5", "0.001", "1e3", "$5", "", "1000000000.01", "99999999999999999999")
  expect rewritten(:refunds, ["2026-01-15,ann,{sum}"]) fails BadRow { why: :bad_amount, .. }
}

test "text is short, and can't be blank or forge a line of a reply" {
  long = "x".repeat(201)
  name = each(" ", "\u{a0}", "Ann\rOK", "Ann\u{1b}[2J", long[..])
  expect rewritten(:disclosures, ["ann,\"{name}\",Dover,nurse"]) fails BadRow { why: :bad_text, .. }
}

test "any row that's accepted is written in a form that reads back the same" (payee: Text) {
  [written] = (rewritten(:spending, ["2026-01-15,{payee},5,signs"]) catch _ { return })
    else panic("one row went in")
  expect rewritten(:spending, [written]) == [written]
}
