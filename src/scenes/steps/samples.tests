// Filings that the scenes of several subjects start from, and small types for them to draw.
import ./treasurer { enter, file_empty, log_in, schedule }

// Leaves a report for Q1 ready to attest. It closes at 250.00, and Ann has given 150.00.
pub fn prepare_first(connection: Str) {
  log_in(connection)
  gifts = ["2026-01-05,ann,75", "2026-02-05,ann,75"]
  enter(connection, ["REPORT Q1 100", schedule("contributions", gifts), "VALIDATE"])
}

pub fn file_first(connection: Str) {
  prepare_first(connection)
  enter(connection, ["ATTEST 250 Pat Quill"])
}

// Ann's gift in Q3 takes her to 190.00.
pub fn file_three_quarters(connection: Str) {
  file_first(connection)
  file_empty(connection, ["Q2"], balance: 250)
  enter(connection, [
    "REPORT Q3 250",
    schedule("contributions", ["2026-07-05,ann,40"]),
    "VALIDATE",
    "ATTEST 290 Pat Quill",
  ])
}

pub const whole_year: [Str] = ["Q1 version=2", "Q2 version=2", "Q3 version=2", "Q4 version=2"]

pub type Quarter = Int where 0 <= it < 4
pub type RowCount = Int where 0 <= it <= 2
pub type Dollars = Int where 0 <= it <= 50
