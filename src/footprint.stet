// Estimates the bytes that a session's data holds. The memory that it takes is up to 2.5 times
// that.
import ./audit { Disagreement }
import ./finding { Remark }
import ./history { Filing }
import ./refusal { Refusal }
import ./report { Report }
import ./turn { Turn }
import ./validation { Validation }

const per_line = 100  // For a row or a finding, apart from its ids, labels or explanation.

// A session needs its committee's turn to have a larger footprint than this. It's enough to amend
// and show a report with 2,000 of the longest rows in each schedule.
const max_without_turn = 12_000_000

pub fn is_large(bytes: Int) -> Bool { bytes > max_without_turn }

// `bytes` is all that the session is about to hold.
pub fn make_room(bytes: Int, edit large_work: Turn) {
  claim succeeds or fails :busy

  if is_large(bytes) and not large_work.try_take() { fail Refusal.busy }
}

pub fn of_line(line: [u8]) -> Int { per_line + line.size }

pub fn of_report(held: Report) -> Int { per_line * held.row_count() + held.text_size() }

pub fn of_remarks(remarks: [Remark]) -> Int {
  remarks.sum(remark => per_line + (remark.explanation?.size else 0))
}

pub fn of_filing(filed: Filing) -> Int { of_report(filed.report) + of_remarks(filed.remarks) }

fn of_disagreement(held: Disagreement) -> Int { per_line * (held.added.size + held.gone.size) }

// What a draft holds. An edit undoes a validation, but its part of this counts until the next one,
// since the draft keeps its warnings and their explanations.
pub data DraftBytes {
  rows: Int = 0,           // The draft's own.
  findings: Int = 0,       // Those last validated or filed, with every explanation that's kept.
  restated_rows: Int = 0,  // They count from the validation, since attesting has to copy them.
}

pub fn DraftBytes.total(self) -> Int { @rows + @findings + @restated_rows }

// What the draft will hold once it has this validation.
pub fn DraftBytes.validated(self, checked: Validation) -> DraftBytes {
  restated = checked.restatements()
  DraftBytes {
    rows: @rows,
    findings: of_remarks(checked.remarks)
      + checked.disagreements().sum(each => of_disagreement(each))
      + restated.sum(each => of_disagreement(each.cause) + of_remarks(each.remarks)),
    restated_rows: restated.sum(each => of_report(each.replaces.report)),
  }
}
