import ./helpers { rulebook_json, sample_rulebook }

test "a rulebook that makes no sense isn't read" {
  (right, wrong) = each(
    ("2026-04-01", "2026-03-31"),  // an overlap
    ("2026-04-01", "2026-04-02"),  // a gap
    ("2026-12-31", "2026-09-30"),  // an end before the start
    ("Q3", "Q1"),
    ("Q3", "Q 3"),
    ("200.00", "-1"),
    ("200.00", "200.001"),
    ("1000.00", "0"),
    ("Harbor ", `Harbor\n`),
  )
  expect json.try_decode<Rulebook>(rulebook_json.replace(right, wrong)) is none
}

test "a period's rules are kept when just the periods after it change" {
  year = sample_rulebook()
  first_half = Rulebook { ..year, periods: copy year.periods[..2] }
  second_half = Rulebook { ..year, periods: copy year.periods[2..] }
  expect year.keeps_rules_for(3, year) and year.keeps_rules_for(1, first_half)
  expect first_half.keeps_rules_for(1, year) and not first_half.keeps_rules_for(2, year)
  expect not year.keeps_rules_for(0, second_half)
  expect not Rulebook { ..year, disclosure_threshold: 50 }.keeps_rules_for(0, year)
  expect not Rulebook { ..year, election: "Dover 2026" }.keeps_rules_for(0, year)
}
