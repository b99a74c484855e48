// Carries out the requests of one treasurer who has logged in.
import cores
import error
import time
import server/rules
import server/saved_state
import ./audit
import ./draft { Draft }
import ./footprint
import ./history { History, reports_of }
import ./money { Balance }
import ./protocol { Request }
import ./quota { Quota }
import ./refusal { Refusal }
import ./reply { Reply }
import ./report { Attestation, DonorId }
import ./rulebook { Rulebook }
import ./state { Acceptance, database, State }
import ./totals { Totals }
import ./turn { Turn }

// No request names a committee, so a session can only reach its own.
pub unique type Session {
  committee: Text,
  book: Rulebook,
  quota: Quota,
  large_work: Turn,
  open: Draft? = none,
}
  claim every method except [draft] {
    @committee == old @committee and @book == old @book and @quota == old @quota
  }

pub fn Session.new(committee: Str, quota: Quota) -> Session {
  claim result.committee == committee

  Session {
    committee,
    book: database.state().rulebook(),
    quota,
    large_work: Turn(committee, :large_work),
  }
}

pub fn Session.respond(edit self, take request: Request) -> Reply {
  spec own = old @committee
  spec book_in_force = old @book
  spec quota_in_force = old @quota

  // Whatever the request, it reads and files under the session's own committee.
  claim before State.history(_, committee) { committee == own }
  claim before State.filing(_, committee, _, _) { committee == own }
  claim before State.receipts(_, committee) { committee == own }
  claim before State.quota_used(_, committee) { committee == own }
  claim before State.file(_, committee, _, _, _, _, _) { committee == own }

  // No other request opens an original, so what that one claims holds for them all.
  claim never uses Draft.new except [Session.begin_report]

  // Validating and attesting both ask this, and go by the same quota.
  claim before State.is_over_quota(_, _, _, _, limit) { limit == quota_in_force }

  // A draft is validated against the history that has just been read.
  claim before Draft.validate(_, book, filed) {
    book == book_in_force and last State.history returned stored and identical(filed, stored)
  }

  // A receipt is given only for a change that was saved, along with all the reports that it upsets.
  claim before reply.attested(_, receipt, later, restated) {
    last saved_state.Database<State>.change<Acceptance>(_, _) returned saved
      and receipt == saved.receipt
      and later == saved.later
      and restated == saved.restated
  }

  // A request that's refused as busy leaves the draft and its validation as they were.
  claim if fails :busy { identical(@open, old @open) }

  // So does a rename that's refused for any reason.
  claim if old request is :rename(_, _) and fails { identical(@open, old @open) }

  match take request {
    :rules => reply.rules(@book)
    :report(period, opening) => @begin_report(@period_named(period), opening)
    :amend(period) => @begin_amendment(@period_named(period))
    :opening(opening) => {
      @draft().set_opening(opening)
      reply.balances(@draft().report)
    }
    :schedule(schedule) => {
      @draft().set_schedule(schedule)
      reply.balances(@draft().report)
    }
    :rename(from, to) => @rename(from, to)
    :restate(is_on) => {
      @draft().set_restating(is_on)
      Reply { summary: if is_on { "restate=on" } else { "restate=off" } }
    }
    :validate => @validate()
    :explain(warning, explanation) => {
      @make_room(explanation.size)
      @draft().explain(warning, explanation)
      Reply { summary: "explained" }
    }
    :draft => {
      @make_room(@draft().bytes.rows)
      reply.drafted(@book, @draft())
    }
    :discard => {
      if @open.take() is none { fail Refusal.no_draft }
      Reply { summary: "discarded" }
    }
    :attest(attestation) => @attest(attestation)
    :receipts => @admit(reply.receipts(@book, database.state().receipts(@committee)))
    :show(period, version) => {
      filing = database.state().filing(@committee, @period_named(period), version)
        else fail Refusal.not_filed
      @make_room(footprint.of_filing(filing))
      reply.filing(@book, filing)
    }
    :totals => @admit(survey(@book, @history(), totals_reply))
    :audit => @admit(survey(@book, @history(), audit_reply))
    :quota => Reply { summary: "used={database.state().quota_used(@committee)} quota={@quota}" }
    :quit => Reply { summary: "goodbye, {@committee}" }
  }
}

// Call this before holding `bytes` besides the draft. The room lasts until `release_room`.
pub fn Session.make_room(edit self, bytes: Int) {
  footprint.make_room(@draft_bytes() + bytes, edit @large_work)
}

// Call this once a reply has been sent, when the session holds nothing but its draft.
pub fn Session.release_room(edit self) {
  if not footprint.is_large(@draft_bytes()) { @large_work.let_go() }
}

fn Session.draft_bytes(self) -> Int { @open?.bytes.total() else 0 }

// Makes room for a reply whose size isn't known until it's built.
fn Session.admit(edit self, take answer: Reply) -> Reply {
  @make_room(answer.lines.sum(line => footprint.of_line(line)))
  answer
}

// A reply that reads the whole election is built on a helper thread, so other sessions carry on.
fn survey(book: Rulebook, filed: History, build: pure fn(Rulebook, History) -> Reply) -> Reply {
  cores.compute(() => build(book, filed)) else fail Refusal.busy
}

fn totals_reply(book: Rulebook, filed: History) -> Reply {
  claim before reply.election_totals(_, sums) { sums.counted == reports_of(filed.current) }

  reply.election_totals(book, filed.totals_before(filed.current.size))
}

fn audit_reply(book: Rulebook, filed: History) -> Reply {
  claim before reply.audited(_, listed) { audit.is_audit(listed, book, [], filed.current) }

  reply.audited(book, audit.disagreements(book, Totals(), filed.current))
}

fn Session.draft(self) -> edit Draft fails Refusal { @open else fail Refusal.no_draft }

fn Session.history(self) -> History { database.state().history(@committee) }

fn Session.period_named(self, name: Str) -> Size {
  @book.periods.find_where(period => period.name == name) else fail Refusal.unknown_period
}

fn Session.begin_report(edit self, period: Size, opening: Balance) -> Reply {
  // Filing fixes a period's dates for every committee, so no original is opened before it begins.
  claim before Draft.new(opened, _) {
    last Clock.now returned now and (old @book).periods[opened].start <= time.date(now)
  }

  claim if fails :not_begun {
    last Clock.now returned now and time.date(now) < @book.periods[period].start
  }

  if @open is not none { fail Refusal.draft_open }
  next_period = @history().current.size
  if period < next_period { fail Refusal.already_filed }
  if period > next_period { fail Refusal.earlier_missing }
  if @book.periods[period].start > time.date(Clock.now()) { fail Refusal.not_begun }
  @open = Draft(period, opening)
  reply.balances(@draft().report)
}

fn Session.begin_amendment(edit self, period: Size) -> Reply {
  if @open is not none { fail Refusal.draft_open }
  latest = database.state().filing(@committee, period, none) else fail Refusal.not_filed
  @make_room(footprint.of_filing(latest))
  @open = Draft.amending(latest)
  reply.balances(@draft().report)
}

fn Session.rename(edit self, from: DonorId, to: DonorId) -> Reply {
  // Every rename is answered with where the old id remains, in what's on file now.
  claim if succeeds { last reply.renamed returned answer and answer == result }
  claim before reply.renamed(_, _, remaining) {
    last History.mentions_outside returned found and remaining == found
  }

  claim before History.mentions_outside(filed, edited, donor) {
    donor == from
      and edited == old @open?.period
      and last State.history returned stored
      and identical(filed, stored)
  }

  edit open = @open else fail Refusal.no_draft
  rows = open.rename(from, to, edit @large_work)
  period = open.period
  reply.renamed(@book, rows, @history().mentions_outside(period, from))
}

fn Session.validate(edit self) -> Reply {
  // The reply has the quota's answer for the draft as it was just validated.
  claim before reply.validation(_, shown, _, is_over) {
    last State.is_over_quota(_, _, asked, _, _) returned answer
      and asked.validation == shown
      and answer == is_over
  }

  filed = @history()
  edit open = @open else fail Refusal.no_draft
  checked = open.validate(@book, filed, edit @large_work)
  is_over_quota = database.state().is_over_quota(@committee, open, checked, @quota)
  reply.validation(@book, checked, open.report, is_over_quota)
}

// The receipt is returned only once the filing is on disk.
fn Session.attest(edit self, attestation: Attestation) -> Reply {
  ready = @draft()
  accepted = database.change(rules.no_caller(), (state, tx) => {
    ids = List.filled_by(ready.filing_count(), _ => tx.new_id())
    state.file(@committee, ready, attestation, ids, tx.now, @quota)
  }) catch error.Error(failure) {
    Log.line("can't save a filing: {failure}")
    fail if failure.had_no_effect() { Refusal.not_saved } else { Refusal.unconfirmed }
  }

  @open = none
  reply.attested(@book, accepted.receipt, accepted.later, accepted.restated)
}
