// Carries out the requests of one treasurer who has logged in.
import ./protocol { Request }
import ./reply { Reply }
import ./state { database }

// No request names a committee, so a session can only reach its own.
pub type Session { committee: Text }

pub fn Session.new(committee: Str) -> Session { Session { committee } }

pub fn Session.respond(self, request: Request) -> Reply {
  match request {
    :rules => reply.rules(database.state().rulebook())
    :quit => Reply { summary: "goodbye, {@committee}" }
  }
}
