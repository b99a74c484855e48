// What checking a draft found, in its own report and in the later ones.
import ./audit { Disagreement }
import ./due
import ./finding { Explanations, Finding, has_finding, Remark, Subject }
import ./history { History, reports_of }
import ./report { Report }
import ./restatement { Restatement }
import ./review
import ./rulebook { Rulebook }

// What filing a draft does to the later reports that wouldn't agree with it.
pub type Effect =
  | upsets(List<Frozen<Disagreement>>)   // Restating is off, so they're left as they are.
  | restates(List<Frozen<Restatement>>)  // Each gets a new version.

pub data Validation {
  revision: Size,  // Of the history that the draft was checked against.
  remarks: List<Remark>,
  effect: Effect,

  // What the draft was checked against, which only proofs keep.
  book: ProofOnly<Rulebook>,
  filed: ProofOnly<History>,
}

// Checks `next` as the report for that period, with restating off.
pub fn Validation.new(
  book: Rulebook,
  filed: History,
  period: Size,
  next: Report,
  given: Explanations,
) -> Validation {
  claim result.is_review_of(book, filed, period, next, given) and result.effect is :upsets(_)
  claim result.remarks.map(remark => remark.finding)
    == review.findings(book, book.periods[period], filed.totals_before(period), next)

  var sums = filed.totals_before(period)
  remarks = review.findings(book, book.periods[period], sums, next).map(found => Remark {
    finding: found,
    explanation: given.get(Subject { period, finding: found }),
  })

  sums.add(next)
  Validation {
    revision: filed.revision,
    remarks,
    effect: :upsets(audit.disagreements(book, sums, filed.after(period))),
    book: proof_only(book),
    filed: proof_only(filed),
  }
}

// Whether this is all that there is to say about filing `next` for that period.
pub spec fn Validation.is_true_of(self, period: Size, next: Report) -> Bool {
  current = @filed.current
  if @revision != @filed.revision or period > current.size or period >= @book.periods.size {
    return false
  }

  earlier = reports_of(current[..period])
  (through, later) = (@filed.reports_through(period, next), @filed.following(period))
  is_whole_effect = match @effect {
    :upsets(listed) => audit.is_audit(listed, @book, through, later)
    :restates(listed) => restatement.are_restatements(listed, @book, through, later)
  }

  is_whole_effect and every found: Finding {
    has_finding(@remarks, found) == due.is_due(found, @book, @book.periods[period], earlier, next)
  }
}

// Whether it's true of `next` against just that rulebook and history, with the `given`
// explanations.
pub spec fn Validation.is_review_of(
  self,
  book: Rulebook,
  filed: History,
  period: Size,
  next: Report,
  given: Explanations,
) -> Bool {
  @book == book
    and identical(@filed, filed)
    and @is_true_of(period, next)
    and every remark in @remarks {
      remark.explanation == given.get(Subject { period, finding: remark.finding })
    }
}

pub fn Validation.restatements(self) -> [Frozen<Restatement>] {
  if @effect is :restates(all) { all } else { [] }
}

// The later reports that will disagree once the draft is filed.
pub fn Validation.disagreements(self) -> [Frozen<Disagreement>] {
  if @effect is :upsets(all) { all } else { [] }
}

// How many remarks pass the test, in the draft and its restatements together.
pub fn Validation.count(self, test: fn(Remark) -> Bool) -> Int {
  @remarks.count(test) + @restatements().sum(each => each.remarks.count(test))
}

pub fn Validation.any(self, test: fn(Remark) -> Bool) -> Bool {
  @remarks.any(test) or @restatements().any(each => each.remarks.any(test))
}

// In these two, `period` is the draft's.
pub spec fn Validation.finds(self, period: Size, about: Subject) -> Bool {
  (about.period == period and has_finding(@remarks, about.finding)) or any each in @restatements() {
    about.period == each.period() and has_finding(each.remarks, about.finding)
  }
}

pub fn Validation.subjects(self, period: Size) -> List<Subject> {
  claim every about: Subject { result.has(about) == @finds(period, about) }

  var all = @remarks.map(remark => Subject { period, finding: remark.finding })
  for each in @restatements() {
    all += each.remarks.map(remark => Subject { period: each.period(), finding: remark.finding })
  }

  all
}
