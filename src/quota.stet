// The quota on a committee's amendments. Nothing is ever removed, so without it one committee could
// fill the store by amending.
//
// Each filing has a charge, which is the count of its rows and findings that README.md describes.
// That's another measure than src/footprint.stet's, which is of the memory that a session holds.
import ./finding { Remark }
import ./history { Filing }
import ./report { Report }
import ./validation { Validation }

// A committee can amend for as long as it has used less than this.
pub type Quota = Int where 0 <= it <= 1_000_000_000

pub const default_quota: Quota = 2_000_000
const min_charge = 100
const text_per_row = 100  // Bytes. An ordinary row has fewer, and the longest has 664.

fn charge(rows: Report, remarks: [Remark]) -> Int {
  count = rows.row_count() + remarks.size
  text_size = rows.text_size() + remarks.sum(remark => remark.explanation?.size else 0)
  max(max(count, text_size / text_per_row), min_charge)
}

// This is what QUOTA calls `used`. Originals are free.
pub fn used_by(filings: [Frozen<Filing>]) -> Int {
  filings
    .filter(filed => filed.receipt.version > 1)
    .sum(filed => charge(filed.report, filed.remarks))
}

// Whether the quota refuses this amendment with its restatements, when that much is `used` already.
pub fn is_over(limit: Quota, used: Int, amended: Report, checked: Validation) -> Bool {
  used + charge_before_last(amended, checked) >= limit
}

// What an amendment and its restatements would be charged before the last of them was filed. One at
// a time, that's the one that would be refused if any were.
pub fn charge_before_last(amended: Report, checked: Validation) -> Int {
  restatements = checked.restatements()
  if restatements.is_empty() { return 0 }
  charge(amended, checked.remarks) + restatements[..restatements.size - 1].sum(each => {
    charge(each.replaces.report, each.remarks)
  })
}
