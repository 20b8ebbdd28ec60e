// The stored data. It's on disk, since the limits allow far more than fits in memory.
import server/saved_state
import server/store
import ./meeting { Meeting }
import ./names { Name }
import ./refusal { Refusal }

const max_meetings = 10_000

pub type State { meetings: store.Table<Name, Meeting, store.OnDisk> = store.Table() }

pub State is store.Tables

pub const database = saved_state.Database<State>.new()

pub State is saved_state.Stored {
  // This runs after every change, and nothing is saved if a rule is broken.
  fn rules(_before: State, _after: State, edit _tx: saved_state.Tx) {}
}

pub fn State.new() -> State { State {} }

pub fn State.open(edit self, name: Name, roll: [Name]) {
  if @meetings.has(name) { fail Refusal.exists }
  meeting = Meeting.open(roll)
  if @meetings.size() >= max_meetings { fail Refusal.full }
  @meetings.insert(name, meeting)
}
