// All committees share the memory, so a committee's sessions take turns at whatever needs much of
// it.

pub type Purpose = large_work | reading_ahead

// `holders` has the id of the hold on each turn that's taken.
type Register { holders: Map<(Text, Purpose), u64> = Map(), last_id: u64 = 0 }

shared port Turns = Register { hold, release }
default Turns = Register {}

// The turn comes free when this is dropped, however its session ends.
unique type Hold { id: u64 } cleanup Turns.release(id)

fn Register.hold(edit self, committee: Str, purpose: Purpose) -> Hold? {
  key = (copy committee, purpose)
  if @holders.has(key) { return none }
  @last_id = @last_id +% 1
  @holders[key] = @last_id
  Hold { id: @last_id }
}

fn Register.release(edit self, id: u64) { @holders.retain((_, holder) => holder != id) }

// One session's access to a turn that only one of its committee's sessions can have at a time.
pub unique type Turn { committee: Text, purpose: Purpose, hold: Hold? = none }

pub fn Turn.new(committee: Str, purpose: Purpose) -> Turn { Turn { committee, purpose } }

// Returns false if another session has it.
pub fn Turn.try_take(edit self) -> Bool {
  if @hold is none { @hold = Turns.hold(@committee, @purpose) }
  @hold is not none
}

pub fn Turn.let_go(edit self) { @hold = none }
