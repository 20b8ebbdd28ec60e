// The stored data. It's on disk, since the limits allow far more than fits in memory.
// The two parts are only for claims. state_invariants.stet lists the invariant for each rule.
part state_rows, state_invariants

import server/saved_state
import server/store
import ./floor { Floor, TabledFloor }
import ./meeting { Accepted, Change, Meeting, Origin }
import ./minutes { Ending, Entry }
import ./names { Name }
import ./procedure { Item, is_step, refusal_of, stack, stays_within_limit }
import ./refusal { Refusal }
import ./voting { Ballot, is_quorum }

const max_meetings = 10_000

// Finds an entry by the meeting and id of an item that it took off the stack.
data EntryIndexes { ended_item: store.Index<(Name, Int)> }

EntryIndexes is store.Indexes<(Name, Int), Entry> {
  fn add_keys(edit self, key: (Name, Int), entry: Entry) {
    for ending in entry.endings() { @ended_item.add_unique((key.0, ending.id)) }
  }
}

// Where a tabled motion went: its meeting and id there. Its amendments took the next ids.
pub data Destination { meeting: Name, id: Int }

// A meeting's entries are rows of their own, so that a change doesn't write the earlier ones again.
pub type State {
  meetings: store.Table<Name, Meeting, store.OnDisk> = store.Table(),
  minutes: store.Table<(Name, Int), Entry, store.OnDisk, EntryIndexes> = store.Table(),
  names: store.Table<Int, Name> = store.Table(),  // The meetings, in the order opened.

  // Each tabled motion is in one of these two, under the meeting and id that it had when tabled.
  // They're apart from the meeting's row, which never changes once it has adjourned.
  waiting: store.Table<(Name, Int), TabledFloor, store.OnDisk> = store.Table(),
  resumed: store.Table<(Name, Int), Destination, store.OnDisk> = store.Table(),
}

pub State is store.Tables

pub const database = saved_state.Database<State>.new()

pub State is saved_state.Stored {
  // This runs after every change, and nothing is saved if a rule is broken.
  fn rules(before: State, after: State, edit tx: saved_state.Tx) {
    entries_are_fixed = after.minutes.all_old_rows(before.minutes, _ => false)
    kept_entries = tx.keeps_rule("an entry is never changed or removed", entries_are_fixed)
    proved require kept_entries

    // Only the tests that break a rule on purpose skip the proof.
    if not tx.skips_proof {
      proved require if before.is_valid() { after.is_valid() }
      proved require after.keeps_meetings_of(before)
      proved require after.keeps_order_of(before)
      proved require after.keeps_tabled_motions_of(before)
    }
  }
}

pub fn State.new() -> State { State {} }

// Creates a meeting, and returns its first entry.
pub fn State.open(edit self, name: Name, roll: [Name]) -> Entry {
  // It's refused just when SPEC.md says, and then changes nothing.
  claim if (old self).refusal_of_open(name, roll) is some(refusal) {
    fails refusal
  } else {
    succeeds
  }

  claim if fails { identical(self, old self) }

  // The new meeting is idle, and has the roll that was sent. So does its first entry.
  claim if succeeds {
    @meetings.row(name) is some(opened)
      and opened.roll == roll
      and opened.latest == 1
      and opened.item_count == 0
      and opened.floor is :idle
  }

  claim if succeeds {
    result is :opened(listed) and listed == roll and @minutes.row((name, 1)) == some(result)
  }

  // It's listed last, and the other meetings and their minutes are left alone (R1).
  claim if succeeds {
    @names.row(@names.count_in(:all)) == some(name)
      and (old @names).row(@names.count_in(:all)) is none
      and @names.differs_only_at(old @names, @names.count_in(:all))
  }

  claim if succeeds {
    @meetings.differs_only_at(old @meetings, name)
      and (old @minutes).row((name, 1)) is none
      and @minutes.differs_only_at(old @minutes, (name, 1))
  }

  if @meetings.has(name) { fail Refusal.exists }
  meeting = Meeting.open(roll)
  if @names.size() >= max_meetings { fail Refusal.full }

  entry = Entry.opened(copy roll)
  @minutes.insert((name, meeting.latest), entry)
  @meetings.insert(name, meeting)
  @names.insert(@names.size() + 1, name)
  entry
}

// Makes any change but OPEN, and returns the entry that it added.
pub fn State.step(edit self, name: Name, seq: Int, change: Change) -> Entry {
  spec origin = (old self).stored_origin(name, change)

  // **P3.** A refusal changes nothing. Otherwise the minutes are the old ones plus this one entry.
  claim if fails { identical(self, old self) }
  claim if succeeds {
    (old @minutes).row((name, seq + 1)) is none
      and @minutes.row((name, seq + 1)) == some(result)
      and @minutes.differs_only_at(old @minutes, (name, seq + 1))
  }

  // The change was made at the meeting's latest entry, and no other meeting is touched.
  claim if succeeds {
    (old @meetings).row(name)?.latest == some(seq)
      and @meetings.row(name)?.latest == some(seq + 1)
      and @meetings.differs_only_at(old @meetings, name)
      and identical(@names, old @names)
  }

  // It's refused just when SPEC.md says, going by the stored meetings.
  claim if (old self).refusal_of_change(name, seq, change) is some(refusal) {
    fails refusal
  } else {
    succeeds
  }

  // The meeting that's stored and the entry are the ones that SPEC.md's rules give.
  claim if succeeds {
    (old @meetings).row(name) is some(before)
      and @meetings.row(name) is some(after)
      and is_step(before, change, origin, after, result)
  }

  // A carried TABLE makes the floor wait, and a carried RESUME notes where its motion went. No
  // other motion that was tabled is touched.
  claim if succeeds {
    match result {
      :tabling(id, :carried, ..) => (old @waiting).row((name, id)) is none
        and @waiting.row((name, id)) is some(tabled)
        and (old @meetings).row(name)?.floor == some(tabled)
        and @waiting.differs_only_at(old @waiting, (name, id))
        and identical(@resumed, old @resumed)
      :resuming(from, id, :carried, new_ids, ..) => @waiting.row((from, id)) is none
        and @waiting.differs_only_at(old @waiting, (from, id))
        and (old @resumed).row((from, id)) is none
        and @resumed.row((from, id)) is some(to)
        and to.meeting == name
        and new_ids.first() == some(to.id)
        and @resumed.differs_only_at(old @resumed, (from, id))
      else => identical(@waiting, old @waiting) and identical(@resumed, old @resumed)
    }
  }

  var meeting = @meeting(name)
  Accepted { entry, old_floor } = take meeting.step(seq, change, @origin(name, change))
  if entry is :tabling(id, :carried, ..) { @waiting.insert((name, id), old_floor) }
  if entry is :resuming(from, id, :carried, new_ids, ..) {
    @waiting.remove((from, id))
    @resumed.insert((from, id), Destination { meeting: name, id: new_ids[0] })
  }

  @minutes.insert((name, meeting.latest), entry)
  @meetings.put(name, meeting)
  entry
}

// Looks up what a RESUME in the meeting `name` asks for, and refuses it if `from` is unknown.
fn State.origin(self, name: Name, change: Change) -> Origin {
  :resume(from, id, _) = change else return Origin {}
  meeting = @meeting(from)
  Origin {
    is_same_meeting: from == name,
    is_adjourned: meeting.floor is :adjourned,
    item_count: meeting.item_count,
    waiting: @waiting.get((from, id)),
  }
}

pub fn State.meeting(self, name: Name) -> Meeting {
  @meetings.get(name) else fail Refusal.no_meeting
}

pub fn State.meeting_names(self) -> List<Name> { @names.all().values() }

pub fn State.entry(self, name: Name, number: Int) -> Entry {
  if not @meetings.has(name) { fail Refusal.no_meeting }
  @minutes.get((name, number)) else fail Refusal.no_entry
}

// One motion is pending at a time and ids rise, so the order of the keys is the order tabled.
pub fn State.waiting_ids(self, name: Name) -> List<Int> {
  claim if @meetings.row(name) is none { fails :no_meeting } else { succeeds }
  claim if succeeds { @are_waiting_ids(name, result) }

  if not @meetings.has(name) { fail Refusal.no_meeting }
  @waiting.keys_in(:under(name)).map(key => key.1)
}

// Returns how an item left the stack, which it must have done, and where it went if it was resumed.
pub fn State.ending(self, name: Name, id: Int) -> Ending {
  ((_, number), _) = @minutes.find(it => it.ended_item, (name, id))
    else panic("an item leaves the stack only by an entry")

  // A proof knows nothing of an index on disk, so the entry is read by its key.
  entry = @minutes.get((name, number)) else panic("the index names a missing entry")
  endings = entry.endings()
  place =
    endings.find_where(ending => ending.id == id) else panic("the index names the wrong entry")
  if entry is :tabling(motion_id, ..) and @resumed.get((name, motion_id)) is some(to) {
    return endings[place].resumed_as(to.meeting, to.id + place)
  }

  endings[place]
}
