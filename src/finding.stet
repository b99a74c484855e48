// What validation can find in a report.
import time
import ./money { Usd }
import ./report { DonorId, is_one_line, ScheduleKind }

pub type Severity =
  | error    // The report can't be true, and can't be filed.
  | warning  // The report can be filed once this is explained.
  | flag     // This is recorded with the report, and needs no answer.

// A donor's amounts are for the election so far, up to the end of the report's period.
pub type Finding =
  | wrong_opening(stated: Usd, carried: Usd)
  | outside_period(schedule: ScheduleKind, row: Int, date: time.Date)
  | excess_refund(donor: DonorId, excess: Usd)
  | overdrawn(cash: Usd)
  | over_limit(donor: DonorId, net: Usd)
  | undisclosed(donor: DonorId)
  | crossed_threshold(donor: DonorId, given: Usd)
  | above_threshold(donor: DonorId, given: Usd)

pub fn Finding.severity(self) -> Severity {
  match self {
    :wrong_opening(_, _) | :outside_period(_, _, _) | :excess_refund(_, _) => :error
    :overdrawn(_) | :over_limit(_, _) | :undisclosed(_) => :warning
    :crossed_threshold(_, _) | :above_threshold(_, _) => :flag
  }
}

pub type Explanation = Text where it.size <= 500 and is_one_line(it)

// A finding, with the treasurer's answer if it's a warning that has one.
pub data Remark { finding: Finding, explanation: Explanation? }

pub fn Remark.is_error(self) -> Bool { @finding.severity() is :error }

pub fn Remark.is_unexplained(self) -> Bool {
  @finding.severity() is :warning and @explanation is none
}
