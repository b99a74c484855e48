// A report that a session is working on.
import ./finding { Explanation, Finding, Remark }
import ./money { Balance }
import ./refusal { Refusal }
import ./report { Report, Schedule }
import ./review
import ./rulebook { Rulebook }
import ./totals { Totals }

pub data Validation { remarks: List<Remark> }

pub type Draft {
  pub readonly period: Size,  // Its position in the rulebook.
  pub readonly report: Report,

  // A warning includes its amount, so an explanation doesn't carry over to a different one.
  explanations: Map<Finding, Explanation> = Map(),

  // The last validation's warnings. They outlast it, so that several can be explained in a row.
  warnings: List<Finding> = [],
  validation: Validation? = none,
}
  // Any edit undoes the validation. This also binds methods that are added later.
  claim every method {
    @validation is none or (@report == old @report and identical(@explanations, old @explanations))
  }

pub fn Draft.new(period: Size, opening: Balance) -> Draft {
  Draft { period, report: Report { opening } }
}

pub fn Draft.set_opening(edit self, opening: Balance) {
  @report.opening = opening
  @validation = none
}

pub fn Draft.set_schedule(edit self, take schedule: Schedule) {
  @report.set_schedule(schedule)
  @validation = none
}

// Warnings are numbered from 1, in the order that the last validation gave them.
pub fn Draft.explain(edit self, number: Int, explanation: Explanation) {
  if number < 1 or number > @warnings.size { fail Refusal.unknown_warning }
  @explanations[@warnings[number - 1]] = explanation
  @validation = none
}

pub fn Draft.validate(edit self, book: Rulebook, earlier: Totals) -> Validation {
  found = review.findings(book, book.periods[@period], earlier, @report)
  remarks = found.map(each => Remark { finding: each, explanation: @explanations.get(each) })
  validation = Validation { remarks }
  @warnings = found.filter(each => each.severity() is :warning)
  @validation = validation
  validation
}
