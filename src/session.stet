// Carries out the requests of one treasurer who has logged in.
import cores
import error
import server/rules
import ./audit
import ./draft { Draft }
import ./history { History }
import ./money { Balance }
import ./protocol { Request }
import ./refusal { Refusal }
import ./reply { Reply }
import ./rulebook { Rulebook }
import ./state { Attestation, database }
import ./totals { Totals }

// No request names a committee, so a session can only reach its own.
pub type Session { committee: Text, book: Rulebook, open: Draft? = none }

pub fn Session.new(committee: Str) -> Session {
  Session { committee, book: database.state().rulebook() }
}

pub fn Session.respond(edit self, take request: Request) -> Reply {
  match take request {
    :rules => reply.rules(@book)
    :report(period, opening) => @begin_report(@period_named(period), opening)
    :amend(period) => @begin_amendment(@period_named(period))
    :opening(opening) => {
      @draft().set_opening(opening)
      reply.balances(@draft().report)
    }
    :schedule(schedule) => {
      @draft().set_schedule(schedule)
      reply.balances(@draft().report)
    }
    :validate => reply.validation(@draft().validate(@book, @history()), @draft().report)
    :explain(warning, explanation) => {
      @draft().explain(warning, explanation)
      Reply { summary: "explained" }
    }
    :draft => reply.contents(@book, @draft().period, @draft().report)
    :discard => {
      if @open.take() is none { fail Refusal.no_draft }
      Reply { summary: "discarded" }
    }
    :attest(attestation) => @attest(attestation)
    :receipts => reply.receipts(@book, database.state().receipts(@committee))
    :show(period, version) => {
      filing = database.state().filing(@committee, @period_named(period), version)
        else fail Refusal.not_filed
      reply.filing(@book, filing)
    }
    :totals => survey(@book, @history(), (book, filed) => {
      reply.election_totals(book, filed.totals_before(filed.current.size))
    })
    :audit => survey(@book, @history(), (book, filed) => {
      reply.audited(book, audit.disagreements(book, Totals(), filed.current))
    })
    :quit => Reply { summary: "goodbye, {@committee}" }
  }
}

// A reply that reads the whole election is built on a helper thread, so other sessions carry on.
fn survey(book: Rulebook, filed: History, build: pure fn(Rulebook, History) -> Reply) -> Reply {
  cores.compute(() => build(book, filed)) else fail Refusal.busy
}

fn Session.draft(self) -> edit Draft fails Refusal { @open else fail Refusal.no_draft }

fn Session.history(self) -> History { database.state().history(@committee) }

fn Session.period_named(self, name: Str) -> Size {
  @book.periods.find_where(period => period.name == name) else fail Refusal.unknown_period
}

fn Session.begin_report(edit self, period: Size, opening: Balance) -> Reply {
  if @open is not none { fail Refusal.draft_open }
  next_period = @history().current.size
  if period < next_period { fail Refusal.already_filed }
  if period > next_period { fail Refusal.earlier_missing }
  @open = Draft(period, opening)
  reply.balances(@draft().report)
}

fn Session.begin_amendment(edit self, period: Size) -> Reply {
  if @open is not none { fail Refusal.draft_open }
  latest = database.state().filing(@committee, period, none) else fail Refusal.not_filed
  @open = Draft.amending(latest)
  reply.balances(@draft().report)
}

// The receipt is returned only once the filing is on disk.
fn Session.attest(edit self, attestation: Attestation) -> Reply {
  ready = @draft()
  accepted = database.change(rules.no_caller(), (state, tx) => {
    state.file(@committee, ready, attestation, tx.new_id(), tx.now)
  }) catch error.Error(failure) {
    Log.line("can't save a filing: {failure}")
    fail if failure.had_no_effect() { Refusal.not_saved } else { Refusal.unconfirmed }
  }

  @open = none
  reply.attested(@book, accepted.receipt, accepted.later)
}
