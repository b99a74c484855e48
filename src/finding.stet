// What validation can find in a report.
import time
import ./money { Usd }
import ./report { DonorId, has_letter_or_digit, is_one_line, ScheduleKind }

pub type Severity =
  | error    // The report can't be true, and can't be filed.
  | warning  // The report can be filed once this is explained.
  | flag     // This is recorded with the report, and needs no answer.

// A donor's amounts are for the election so far, up to the end of the report's period.
pub type Finding =
  | wrong_opening(stated: Usd, carried: Usd)
  | outside_period(schedule: ScheduleKind, row: Int, date: time.Date)
  | excess_refund(donor: DonorId, excess: Usd)
  | overdrawn(cash: Usd)
  | over_limit(donor: DonorId, net: Usd)
  | undisclosed(donor: DonorId)
  | crossed_threshold(donor: DonorId, given: Usd)
  | above_threshold(donor: DonorId, given: Usd)

// Claims use these two in place of `severity`, so that a slip there can't change them too.
pub spec fn Finding.must_be_corrected(self) -> Bool {
  self is :wrong_opening(_, _) | :outside_period(_, _, _) | :excess_refund(_, _)
}

// A kind of finding that's added later has to be explained, unless it's listed here or above.
pub spec fn Finding.must_be_explained(self) -> Bool {
  not @must_be_corrected() and self is not :crossed_threshold(_, _) | :above_threshold(_, _)
}

pub fn Finding.severity(self) -> Severity {
  claim (result is :error) == @must_be_corrected()
  claim (result is :warning) == @must_be_explained()

  match self {
    :wrong_opening(_, _) | :outside_period(_, _, _) | :excess_refund(_, _) => :error
    :overdrawn(_) | :over_limit(_, _) | :undisclosed(_) => :warning
    :crossed_threshold(_, _) | :above_threshold(_, _) => :flag
  }
}

pub type Explanation = Text where it.size <= 500 and is_one_line(it)

// An explanation as it has to be sent. Some on file wouldn't pass, and they still have to open.
pub type SentExplanation = Explanation where has_letter_or_digit(it)

// What an explanation answers. It includes the warning's period and amount, so an explanation
// doesn't carry over to a different one.
pub data Subject { period: Size, finding: Finding }

// What this becomes if it's a warning about `from` in the `edited` period, or else none.
pub fn Subject.renamed(self, edited: Size, from: DonorId, to: DonorId) -> Subject? {
  if @period != edited { return none }
  match @finding {
    :over_limit(donor, net) if donor == from => Subject { ..self, finding: :over_limit(to, net) }
    :undisclosed(donor) if donor == from => Subject { ..self, finding: :undisclosed(to) }
    else => none
  }
}

pub type Explanations = Map<Subject, Explanation>

// A finding, with the treasurer's answer if it's a warning that has one.
pub data Remark { finding: Finding, explanation: Explanation? }

pub spec fn has_finding(remarks: [Remark], found: Finding) -> Bool {
  remarks.map(remark => remark.finding).has(found)
}

// Whether a report with these remarks has no error, and no warning without an explanation.
pub spec fn are_settled(remarks: [Remark]) -> Bool {
  every remark in remarks {
    not remark.finding.must_be_corrected()
      and (remark.explanation is not none or not remark.finding.must_be_explained())
  }
}

pub fn Remark.is_error(self) -> Bool { @finding.severity() is :error }

pub fn Remark.is_unexplained(self) -> Bool {
  @finding.severity() is :warning and @explanation is none
}
