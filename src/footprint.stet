// Estimates the bytes that a session's data holds. The memory that it takes is up to 2.5 times
// that.
import ./audit { Disagreement }
import ./finding { Remark }
import ./history { Filing }
import ./report { Report }

const per_line = 100  // For a row or a finding, apart from its ids, labels or explanation.

pub fn of_line(line: [u8]) -> Int { per_line + line.size }

pub fn of_report(held: Report) -> Int { per_line * held.row_count() + held.text_size() }

pub fn of_remarks(remarks: [Remark]) -> Int {
  remarks.sum(remark => per_line + (remark.explanation?.size else 0))
}

pub fn of_filing(filed: Filing) -> Int { of_report(filed.report) + of_remarks(filed.remarks) }

pub fn of_disagreements(listed: [Disagreement]) -> Int {
  per_line * listed.sum(each => each.added.size + each.gone.size)
}
