// Restates a year of the largest reports, through the built server in 2 GB. Together, they're far
// more than the store would take in one change by default.
import ./client { alone, ask, expect_reply, file_widest, max_rows, run_server, validate_restating }

fn main() {
  run_server("largest", _ => alone(:ames, desk => {
    for quarter in 1..=4 { file_widest(edit desk, max_rows, quarter) }
    validate_restating(edit desk, "Q1", 1)
    expect_reply(edit desk, "ATTEST 1 Lou", "OK filed disagreeing=0 restated=3")
  }))

  run_server("largest", _ => alone(:ames, desk => {
    expect_reply(edit desk, "RECEIPTS", "OK filings=8")
    expect_reply(edit desk, "AUDIT", "OK disagreeing=0")

    // Only the opening balance, the receipt and the summary differ.
    before = ask(edit desk, "SHOW Q4 1")
    after = ask(edit desk, "SHOW Q4 2")
    if after[1..after.size - 2] != before[1..before.size - 2] { panic("Q4 changed") }
  }))
}
