// The stored data. It's on disk, since the limits allow far more than fits in memory.
import server/saved_state
import server/store
import ./meeting { Meeting }
import ./minutes { Entry }
import ./names { Name }
import ./refusal { Refusal }

const max_meetings = 10_000

// A meeting's entries are rows of their own, so that a change doesn't write the earlier ones again.
pub type State {
  meetings: store.Table<Name, Meeting, store.OnDisk> = store.Table(),
  minutes: store.Table<(Name, Int), Entry, store.OnDisk> = store.Table(),
  names: store.Table<Int, Name> = store.Table(),  // The meetings, in the order opened.
}

pub State is store.Tables

pub const database = saved_state.Database<State>.new()

pub State is saved_state.Stored {
  // This runs after every change, and nothing is saved if a rule is broken.
  fn rules(before: State, after: State, edit tx: saved_state.Tx) {
    entries_are_fixed = after.minutes.all_old_rows(before.minutes, _ => false)
    tx.guard_rule("an entry is never changed or removed", entries_are_fixed)
  }
}

pub fn State.new() -> State { State {} }

pub fn State.open(edit self, name: Name, roll: [Name]) {
  if @meetings.has(name) { fail Refusal.exists }
  meeting = Meeting.open(roll)
  if @names.size() >= max_meetings { fail Refusal.full }
  @meetings.insert(name, meeting)
  @minutes.insert((name, meeting.latest), :opened(copy roll))
  @names.insert(@names.size() + 1, name)
}

pub fn State.meeting_names(self) -> List<Name> { @names.all().values() }

pub fn State.entry(self, name: Name, number: Int) -> Entry {
  if not @meetings.has(name) { fail Refusal.no_meeting }
  @minutes.get((name, number)) else fail Refusal.no_entry
}
