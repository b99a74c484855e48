// Carries out the requests of one treasurer who has logged in.
import ./draft { Draft }
import ./history { History }
import ./money { Balance }
import ./protocol { Request }
import ./refusal { Refusal }
import ./reply { Reply }
import ./rulebook { Rulebook }
import ./state { database }

// No request names a committee, so a session can only reach its own.
pub type Session { committee: Text, book: Rulebook, open: Draft? = none }

pub fn Session.new(committee: Str) -> Session {
  Session { committee, book: database.state().rulebook() }
}

pub fn Session.respond(edit self, take request: Request) -> Reply {
  match take request {
    :rules => reply.rules(@book)
    :report(period, opening) => @begin_report(@period_named(period), opening)
    :opening(opening) => {
      @draft().set_opening(opening)
      reply.balances(@draft().report)
    }
    :schedule(schedule) => {
      @draft().set_schedule(schedule)
      reply.balances(@draft().report)
    }
    :validate => reply.validation(@draft().validate(@book, History {}), @draft().report)
    :explain(warning, explanation) => {
      @draft().explain(warning, explanation)
      Reply { summary: "explained" }
    }
    :draft => reply.contents(@book, @draft().period, @draft().report)
    :discard => {
      if @open.take() is none { fail Refusal.no_draft }
      Reply { summary: "discarded" }
    }
    :quit => Reply { summary: "goodbye, {@committee}" }
  }
}

fn Session.draft(self) -> edit Draft fails Refusal { @open else fail Refusal.no_draft }

fn Session.period_named(self, name: Str) -> Size {
  @book.periods.find_where(period => period.name == name) else fail Refusal.unknown_period
}

fn Session.begin_report(edit self, period: Size, opening: Balance) -> Reply {
  if @open is not none { fail Refusal.draft_open }
  @open = Draft(period, opening)
  reply.balances(@draft().report)
}
