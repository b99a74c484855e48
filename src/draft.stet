// A report that a session is working on.
import cores
import ./audit { Disagreement }
import ./explanations
import ./finding { are_settled, Explanation, Explanations, Subject }
import ./footprint { DraftBytes }
import ./history { Filing, History }
import ./money { Balance }
import ./refusal { Refusal }
import ./report { DonorId, Report, Schedule }
import ./restatement { Restatement }
import ./review
import ./rulebook { Rulebook }
import ./turn { Turn }
import ./validation { Validation }

pub type Draft {
  pub readonly period: Size,      // Its position in the rulebook.
  pub readonly version: Int = 1,  // The version that it will be filed as.
  pub readonly report: Report,
  pub readonly is_restating: Bool = false,

  // A later period has just those that were given in this draft. What's filed there can change, so
  // each validation looks that up afresh.
  explanations: Explanations = Map(),

  // The last validation's warnings. They outlast it, so that several can be explained in a row.
  warnings: List<Subject> = [],
  pub readonly validation: Validation? = none,

  // This is kept up to date because a session needs it at every request.
  pub readonly bytes: DraftBytes = DraftBytes {},
}
  // A validation is always of the report as it stands, with the explanations that were given for
  // it.
  claim if @validation is some(last) {
    last.is_true_of(@period, @report)
      and @version == last.filed.version_of(@period) + 1
      and every remark in last.remarks {
        remark.explanation
          == @explanations.get(Subject { period: @period, finding: remark.finding })
      }
  }
  // It restates just if restating is on, and each restatement has its own period's explanations.
  claim if @validation is some(last) { (last.effect is :restates(_)) == @is_restating }
  claim if @validation is some(last) {
    every each in last.restatements() { each.is_explained_by(@explanations) }
  }
  // Only an amendment restates.
  claim if @is_restating { @version > 1 }
  // A validated draft has a closing balance that ATTEST can state.
  claim if @validation is not none {
    money.is_balance(@report.opening.units + @report.cents_moved())
  }
  // Any edit undoes the validation. This also binds methods that are added later.
  claim every method except [validate] {
    @validation is none
      or (@report == old @report
        and @is_restating == old @is_restating
        and identical(@explanations, old @explanations))
  }
  // Only these three touch the explanations, and their own claims say how.
  claim every method except [explain, rename, validate] {
    identical(@explanations, old @explanations)
  }

pub fn Draft.new(period: Size, opening: Balance) -> Draft {
  Draft { period, report: Report { opening } }
}

// An amendment starts as a copy of the filing that it will replace.
pub fn Draft.amending(filed: Filing) -> Draft {
  claim result.report == filed.report and result.validation is none and not result.is_restating
  claim result.period == filed.receipt.period and result.version == filed.receipt.version + 1

  // Each explanation answers the warning that it was filed with, and none is left behind.
  claim every about: Subject { filed.answers(about, result.explanations.get(about)) }

  Draft {
    period: filed.receipt.period,
    version: filed.receipt.version + 1,
    report: filed.report,
    explanations: filed.explanations(),
    bytes: DraftBytes {
      rows: footprint.of_report(filed.report),
      findings: footprint.of_remarks(filed.remarks),
    },
  }
}

// What would be filed along with it, if it were attested now.
pub fn Draft.restatements(self) -> [Frozen<Restatement>] {
  if @validation is some(last) { last.restatements() } else { [] }
}

pub fn Draft.filing_count(self) -> Size { 1 + @restatements().size }

pub fn Draft.set_opening(edit self, opening: Balance) {
  @report.opening = opening
  @validation = none
}

pub fn Draft.set_schedule(edit self, take schedule: Schedule) {
  @report.set_schedule(schedule)
  @bytes.rows = footprint.of_report(@report)
  @validation = none
}

// Returns how many rows changed.
pub fn Draft.rename(edit self, from: DonorId, to: DonorId, edit large_work: Turn) -> Int {
  spec had_gift = any gift in old @report.contributions { gift.donor == to }
  require from != to

  // It's only refused if no row has that id or the server is busy, and then nothing changes.
  claim if (old @report).ids().has(from) { succeeds or fails :busy } else { fails :unknown_donor }
  claim if fails { identical(self, old self) }

  // It changes those ids and nothing else in the report, and counts them.
  claim if succeeds {
    @report.is_renaming_of(old @report, from, to)
      and result == (old @report).ids().count(id => id == from)
  }

  // The old id is gone, and no money has come or gone with it.
  claim if succeeds { not @report.ids().has(from) }
  claim @report.cents_moved() == (old @report).cents_moved()

  // Each explanation of a warning about that donor in this period moves, and no other changes.
  claim if succeeds {
    every about: Subject {
      @explanations.get(about)
        == explanations.once_renamed(old @explanations, about, @period, from, to, had_gift)
    }
  }

  // Unless it joins the donor to another who gives in this report, all that was written about them
  // still answers their warnings.
  claim if succeeds and not had_gift {
    every about: Subject {
      if (old @explanations).has(about) and about.renamed(@period, from, to) is some(renamed) {
        @explanations.get(renamed) == (old @explanations).get(about)
      }
    }
  }

  rows = @report.count_rows_of(from)
  if rows == 0 { fail Refusal.unknown_donor }
  footprint.make_room(@bytes.total() + rows * (to.size - from.size), edit large_work)

  to_has_gift = @report.contributions.any(gift => gift.donor == to)
  @report.rename(from, to)
  @bytes.rows = footprint.of_report(@report)
  @validation = none

  // Later periods' rows keep their ids, so their warnings and explanations do too.
  explanations.follow_rename(edit @explanations, @period, from, to, to_has_gift)
  for edit warning in @warnings {
    if warning.renamed(@period, from, to) is some(renamed) { warning = renamed }
  }

  rows
}

pub fn Draft.set_restating(edit self, is_on: Bool) {
  claim if @version > 1 { succeeds and @is_restating == is_on } else { fails :not_amendment }

  if @version <= 1 { fail Refusal.not_amendment }
  @is_restating = is_on
  @validation = none
}

// Warnings are numbered from 1, in the order that the last validation gave them.
pub fn Draft.explain(edit self, number: Int, explanation: Explanation) {
  // It answers that warning, and no other.
  claim succeeds == (1 <= number <= @warnings.size)
  claim if succeeds {
    every about: Subject {
      @explanations.get(about)
        == if about == @warnings[number - 1] {
          some(explanation)
        } else {
          (old @explanations).get(about)
        }
    }
  }

  if number < 1 or number > @warnings.size { fail Refusal.unknown_warning }
  warning = @warnings[number - 1]
  @bytes.findings += explanation.size - (@explanations.get(warning)?.size else 0)
  @explanations[warning] = explanation
  @validation = none
}

pub fn Draft.validate(
  edit self,
  book: Rulebook,
  filed: History,
  edit large_work: Turn,
) -> Validation {
  // What's recorded is the whole review of this report, against this history.
  claim if succeeds {
    @validation == result
      and result.revision == filed.revision
      and result.remarks.map(remark => remark.finding)
        == review.findings(book, book.periods[@period], filed.totals_before(@period), @report)
  }

  // It's only refused if another session has filed for this period, its closing balance or a
  // restatement's is out of range, or the server is busy.
  claim if filed.version_of(old @period) == old @version - 1 {
    if not money.is_balance(@report.opening.units + @report.cents_moved()) {
      fails :closing_out_of_range
    } else if @is_restating
        and not restatement.all_fit(
          book,
          filed.reports_through(@period, @report),
          filed.following(@period),
        ) {
      fails :closing_out_of_range or fails :busy
    } else {
      succeeds or fails :busy
    }
  }

  claim @report == old @report and @is_restating == old @is_restating
  claim if fails :closing_out_of_range {
    identical(self, Draft { ..old self, validation: none })
  } else if fails {
    identical(self, old self)
  }

  // It keeps the explanations of what it found, and no others, so they can't pile up.
  claim if succeeds {
    every about: Subject {
      @explanations.get(about)
        == if result.finds(@period, about) { (old @explanations).get(about) } else { none }
    }
  }

  claim if succeeds { result.book == book and identical(result.filed, filed) }

  if filed.version_of(@period) != @version - 1 { fail Refusal.superseded }
  if Balance.of(@report.closing()) is none { fail Refusal.closing_out_of_range }

  checked = @assess(book, filed, edit large_work) catch why {
    // The draft may have a validation from before another session's filing.
    if why is :closing_out_of_range { @validation = none }
    fail why
  }

  // The findings will be held twice, by the draft and by the reply.
  bytes = @bytes.validated(checked)
  footprint.make_room(bytes.total() + bytes.findings, edit large_work)
  @bytes = bytes

  subjects = checked.subjects(@period)
  @warnings = subjects.filter(about => about.finding.severity() is :warning)
  explanations.keep_only(edit @explanations, subjects)
  @validation = checked
  checked
}

// Works out the validation, without recording it.
fn Draft.assess(self, book: Rulebook, filed: History, edit large_work: Turn) -> Validation {
  spec fits = not @is_restating
    or restatement.all_fit(book, filed.reports_through(@period, @report), filed.following(@period))
  claim fails :busy or if fits { succeeds } else { fails :closing_out_of_range }
  claim if succeeds {
    result.is_review_of(book, filed, @period, @report, @explanations)
  }

  claim if succeeds {
    result.remarks.map(remark => remark.finding)
      == review.findings(book, book.periods[@period], filed.totals_before(@period), @report)
  }

  claim if succeeds {
    (result.effect is :restates(_)) == @is_restating
      and every each in result.restatements() { each.is_explained_by(@explanations) }
  }

  // This reads the whole election, so other sessions mustn't have to wait for it.
  var checked = cores.compute(() => Validation(book, filed, @period, @report, @explanations))
    else fail Refusal.busy
  if @is_restating {
    checked.effect = :restates(@restate(book, filed, checked.disagreements(), edit large_work))
  }

  checked
}

fn Draft.restate(
  self,
  book: Rulebook,
  filed: History,
  upset: [Frozen<Disagreement>],
  edit large_work: Turn,
) -> List<Frozen<Restatement>> {
  spec earlier = filed.reports_through(@period, @report)
  spec later = filed.following(@period)
  proved require audit.is_audit(upset, book, earlier, later)
  claim fails :busy
    or if restatement.all_fit(book, earlier, later) {
      succeeds
    } else {
      fails :closing_out_of_range
    }

  claim if succeeds { restatement.are_restatements(result, book, earlier, later) }
  claim if succeeds {
    every each in result { each.is_explained_by(@explanations) }
  }

  // Restatements start out as large as what they replace, so room is made before they're built.
  replaced = upset.sum(each => footprint.of_filing(filed.current[each.period]))
  footprint.make_room(@bytes.rows + replaced, edit large_work)
  cores.compute(() => {
    var sums = filed.totals_before(@period)
    sums.add(@report)
    restatement.restate_all(book, sums, filed.after(@period), upset, @explanations)
  }) else fail Refusal.busy
}

// Returns the validation under which the draft may be filed, given the history's revision now. The
// treasurer states the closing balance, so that a client that overlooked a refused schedule doesn't
// file without that money.
pub fn Draft.clearance(self, revision: Size, closing: Balance) -> Validation {
  claim succeeds
    == (@validation is some(last)
      and last.revision == revision
      and closing.units == @report.opening.units + @report.cents_moved()
      and are_settled(last.remarks)
      and every each in last.restatements() { are_settled(each.remarks) })

  claim if succeeds { @validation == result }

  checked = @validation else fail Refusal.not_validated
  if checked.revision != revision { fail Refusal.stale_validation }
  if checked.any(remark => remark.is_error()) { fail Refusal.has_errors }
  if checked.any(remark => remark.is_unexplained()) { fail Refusal.unexplained }
  if closing != @report.closing() { fail Refusal.wrong_closing }
  checked
}
