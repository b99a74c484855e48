// The stored data, and the rules that every change to it has to follow.
import server/saved_state
import server/store
import ./rulebook { Rulebook }

pub type State { pub readonly adopted: Rulebook? = none }

pub State is store.Tables

pub const database = saved_state.Database<State>.new()

pub State is saved_state.Stored {
  fn rules(_before: State, _after: State, edit _tx: saved_state.Tx) {}
}

// Returns false if the rulebook would change the meaning of what's stored.
pub fn State.adopt(edit self, rules: Rulebook) -> Bool {
  if @adopted is some(earlier) and not rules.extends(earlier) { return false }
  @adopted = rules
  true
}

pub fn State.rulebook(self) -> Rulebook {
  @adopted else panic("main adopts a rulebook before it listens")
}
