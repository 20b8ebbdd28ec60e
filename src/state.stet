// The stored data. It's on disk, since the limits allow far more than fits in memory.
import server/saved_state
import server/store
import ./floor { Floor, TabledFloor }
import ./meeting { Accepted, Change, Meeting, Origin }
import ./minutes { Ending, Entry }
import ./names { Name }
import ./procedure { Item, is_step, refusal_of, stack, stays_within_limit }
import ./refusal { Refusal }
import ./voting { Ballot, is_quorum }

const max_meetings = 10_000

// Finds an entry by the meeting and id of an item that it took off the stack.
data EntryIndexes { ended_item: store.Index<(Name, Int)> }

EntryIndexes is store.Indexes<(Name, Int), Entry> {
  fn add_keys(edit self, key: (Name, Int), entry: Entry) {
    for ending in entry.endings() { @ended_item.add_unique((key.0, ending.id)) }
  }
}

// Where a tabled motion went: its meeting and id there. Its amendments took the next ids.
pub data Destination { meeting: Name, id: Int }

// A meeting's entries are rows of their own, so that a change doesn't write the earlier ones again.
pub type State {
  meetings: store.Table<Name, Meeting, store.OnDisk> = store.Table(),
  minutes: store.Table<(Name, Int), Entry, store.OnDisk, EntryIndexes> = store.Table(),
  names: store.Table<Int, Name> = store.Table(),  // The meetings, in the order opened.

  // Each tabled motion is in one of these two, under the meeting and id that it had when tabled.
  // They're apart from the meeting's row, which never changes once it has adjourned.
  waiting: store.Table<(Name, Int), TabledFloor, store.OnDisk> = store.Table(),
  resumed: store.Table<(Name, Int), Destination, store.OnDisk> = store.Table(),
}

pub State is store.Tables

pub const database = saved_state.Database<State>.new()

pub State is saved_state.Stored {
  // This runs after every change, and nothing is saved if a rule is broken.
  fn rules(before: State, after: State, edit tx: saved_state.Tx) {
    entries_are_fixed = after.minutes.all_old_rows(before.minutes, _ => false)
    kept_entries = tx.keeps_rule("an entry is never changed or removed", entries_are_fixed)
    proved require kept_entries

    // Only the tests that break a rule on purpose skip the proof.
    if not tx.skips_proof {
      proved require if before.is_valid() { after.is_valid() }
      proved require after.keeps_meetings_of(before)
      proved require after.keeps_order_of(before)
      proved require after.keeps_tabled_motions_of(before)
    }
  }
}

pub fn State.new() -> State { State {} }

// Creates a meeting, and returns its first entry.
pub fn State.open(edit self, name: Name, roll: [Name]) -> Entry {
  // It's refused just when SPEC.md says, and then changes nothing.
  claim if (old self).refusal_of_open(name, roll) is some(refusal) {
    fails refusal
  } else {
    succeeds
  }

  claim if fails { identical(self, old self) }

  // The new meeting is idle, and has the roll that was sent. So does its first entry.
  claim if succeeds {
    @meetings.row(name) is some(opened)
      and opened.roll == roll
      and opened.latest == 1
      and opened.item_count == 0
      and opened.floor is :idle
  }

  claim if succeeds {
    result is :opened(listed) and listed == roll and @minutes.row((name, 1)) == some(result)
  }

  // It's listed last, and the other meetings and their minutes are left alone (R1).
  claim if succeeds {
    @names.row(@names.count_in(:all)) == some(name)
      and (old @names).row(@names.count_in(:all)) is none
      and @names.differs_only_at(old @names, @names.count_in(:all))
  }

  claim if succeeds {
    @meetings.differs_only_at(old @meetings, name)
      and (old @minutes).row((name, 1)) is none
      and @minutes.differs_only_at(old @minutes, (name, 1))
  }

  if @meetings.has(name) { fail Refusal.exists }
  meeting = Meeting.open(roll)
  if @names.size() >= max_meetings { fail Refusal.full }

  entry = Entry.opened(copy roll)
  @minutes.insert((name, meeting.latest), entry)
  @meetings.insert(name, meeting)
  @names.insert(@names.size() + 1, name)
  entry
}

// Makes any change but OPEN, and returns the entry that it added.
pub fn State.step(edit self, name: Name, seq: Int, change: Change) -> Entry {
  spec origin = (old self).stored_origin(name, change)

  // **P3.** A refusal changes nothing. Otherwise the minutes are the old ones plus this one entry.
  claim if fails { identical(self, old self) }
  claim if succeeds {
    (old @minutes).row((name, seq + 1)) is none
      and @minutes.row((name, seq + 1)) == some(result)
      and @minutes.differs_only_at(old @minutes, (name, seq + 1))
  }

  // The change was made at the meeting's latest entry, and no other meeting is touched.
  claim if succeeds {
    (old @meetings).row(name)?.latest == some(seq)
      and @meetings.row(name)?.latest == some(seq + 1)
      and @meetings.differs_only_at(old @meetings, name)
      and identical(@names, old @names)
  }

  // It's refused just when SPEC.md says, going by the stored meetings.
  claim if (old self).refusal_of_change(name, seq, change) is some(refusal) {
    fails refusal
  } else {
    succeeds
  }

  // The meeting that's stored and the entry are the ones that SPEC.md's rules give.
  claim if succeeds {
    (old @meetings).row(name) is some(before)
      and @meetings.row(name) is some(after)
      and is_step(before, change, origin, after, result)
  }

  // A carried TABLE makes the floor wait, and a carried RESUME notes where its motion went. No
  // other motion that was tabled is touched.
  claim if succeeds {
    match result {
      :tabling(id, :carried, ..) => (old @waiting).row((name, id)) is none
        and @waiting.row((name, id)) is some(tabled)
        and (old @meetings).row(name)?.floor == some(tabled)
        and @waiting.differs_only_at(old @waiting, (name, id))
        and identical(@resumed, old @resumed)
      :resuming(from, id, :carried, new_ids, ..) => @waiting.row((from, id)) is none
        and @waiting.differs_only_at(old @waiting, (from, id))
        and (old @resumed).row((from, id)) is none
        and @resumed.row((from, id)) is some(to)
        and to.meeting == name
        and new_ids.first() == some(to.id)
        and @resumed.differs_only_at(old @resumed, (from, id))
      else => identical(@waiting, old @waiting) and identical(@resumed, old @resumed)
    }
  }

  var meeting = @meeting(name)
  Accepted { entry, old_floor } = take meeting.step(seq, change, @origin(name, change))
  if entry is :tabling(id, :carried, ..) { @waiting.insert((name, id), old_floor) }
  if entry is :resuming(from, id, :carried, new_ids, ..) {
    @waiting.remove((from, id))
    @resumed.insert((from, id), Destination { meeting: name, id: new_ids[0] })
  }

  @minutes.insert((name, meeting.latest), entry)
  @meetings.put(name, meeting)
  entry
}

// Looks up what a RESUME in the meeting `name` asks for, and refuses it if `from` is unknown.
fn State.origin(self, name: Name, change: Change) -> Origin {
  :resume(from, id, _) = change else return Origin {}
  meeting = @meeting(from)
  Origin {
    is_same_meeting: from == name,
    is_adjourned: meeting.floor is :adjourned,
    item_count: meeting.item_count,
    waiting: @waiting.get((from, id)),
  }
}

pub fn State.meeting(self, name: Name) -> Meeting {
  @meetings.get(name) else fail Refusal.no_meeting
}

pub fn State.meeting_names(self) -> List<Name> { @names.all().values() }

pub fn State.entry(self, name: Name, number: Int) -> Entry {
  if not @meetings.has(name) { fail Refusal.no_meeting }
  @minutes.get((name, number)) else fail Refusal.no_entry
}

// One motion is pending at a time and ids rise, so the order of the keys is the order tabled.
pub fn State.waiting_ids(self, name: Name) -> List<Int> {
  claim if @meetings.row(name) is none { fails :no_meeting } else { succeeds }
  claim if succeeds { @are_waiting_ids(name, result) }

  if not @meetings.has(name) { fail Refusal.no_meeting }
  @waiting.keys_in(:under(name)).map(key => key.1)
}

// Returns how an item left the stack, which it must have done, and where it went if it was resumed.
pub fn State.ending(self, name: Name, id: Int) -> Ending {
  ((_, number), _) = @minutes.find(it => it.ended_item, (name, id))
    else panic("an item leaves the stack only by an entry")

  // A proof knows nothing of an index on disk, so the entry is read by its key.
  entry = @minutes.get((name, number)) else panic("the index names a missing entry")
  endings = entry.endings()
  place =
    endings.find_where(ending => ending.id == id) else panic("the index names the wrong entry")
  if entry is :tabling(motion_id, ..) and @resumed.get((name, motion_id)) is some(to) {
    return endings[place].resumed_as(to.meeting, to.id + place)
  }

  endings[place]
}

// ## The rows, for other modules' claims

pub spec fn State.stored_meeting(self, name: Name) -> Meeting? { @meetings.row(name) }

pub spec fn State.stored_entry(self, name: Name, number: Int) -> Entry? {
  @minutes.row((name, number))
}

pub spec fn State.stored_origin(self, name: Name, change: Change) -> Origin {
  if change is :resume(from, id, _) and @meetings.row(from) is some(meeting) {
    Origin {
      is_same_meeting: from == name,
      is_adjourned: meeting.floor is :adjourned,
      item_count: meeting.item_count,
      waiting: @waiting.row((from, id)),
    }
  } else {
    Origin {}
  }
}

// Where the motion that this entry tabled has gone, if it has been resumed.
pub spec fn State.stored_destination(self, name: Name, entry: Entry) -> Destination? {
  if entry is :tabling(id, ..) { @resumed.row((name, id)) } else { none }
}

// Whether these are the ids of all the motions that wait in this meeting, lowest first.
pub spec fn State.are_waiting_ids(self, name: Name, ids: [Int]) -> Bool {
  (every at in 1..ids.size { ids[at - 1] < ids[at] })
    and every id: Int { ids.has(id) == (@waiting.row((name, id)) is not none) }
}

pub spec fn State.stored_names(self) -> [Name] { @names.entries().map(row => row.1) }

// The first of SPEC.md's failures that applies to this OPEN, or none if it has to be accepted.
pub spec fn State.refusal_of_open(self, name: Name, roll: [Name]) -> Refusal? {
  if @meetings.row(name) is not none { return :exists }
  if not roll.all_distinct(member => member) { return :duplicate }
  if roll.size > 100 or @names.count_in(:all) >= 10_000 { :full } else { none }
}

// The same for any other change.
pub spec fn State.refusal_of_change(self, name: Name, seq: Int, change: Change) -> Refusal? {
  meeting = @meetings.row(name) else return :no_meeting
  if change is :resume(from, ..) and @meetings.row(from) is none { return :no_meeting }
  refusal_of(meeting, seq, change, @stored_origin(name, change))
}

// Whether every meeting and entry is as it was, but for this meeting and its latest entry.
pub spec fn State.differs_only_in(self, before: State, name: Name) -> Bool {
  @meetings.row(name) is some(meeting)
    and @meetings.differs_only_at(before.meetings, name)
    and @minutes.differs_only_at(before.minutes, (name, meeting.latest))
}

// ## What every save is proved to keep

// R1 and R12. A meeting is never deleted, its roll is fixed, and once adjourned it never changes.
spec fn State.keeps_meetings_of(self, before: State) -> Bool {
  every name: Name {
    if before.meetings.row(name) is some(was) {
      @meetings.row(name) is some(now)
        and now.roll == was.roll
        and (was.floor is not :adjourned or identical(now, was))
    }
  }
}

// A meeting keeps its place in the list, so a new one can only go last.
spec fn State.keeps_order_of(self, before: State) -> Bool {
  every place: Int {
    if before.names.row(place) is some(name) { @names.row(place) == some(name) }
  }
}

// **P7 to P9.** A motion goes from the floor to `waiting`, and from there to one floor and to
// `resumed`, where it stays. Nothing else happens to those tables.
spec fn State.keeps_tabled_motions_of(self, before: State) -> Bool {
  every name: Name {
    every id: Int {
      (was, now) = (before.waiting.row((name, id)), @waiting.row((name, id)))
      keeps_destination = @resumed.row((name, id)) == before.resumed.row((name, id))
      if was is some(tabled) and now is none {
        before.resumed.row((name, id)) is none and @has_just_resumed(before, name, id, tabled)
      } else if was is none and now is some(tabled) {
        keeps_destination and @has_just_tabled(before, name, id, tabled)
      } else {
        keeps_destination and now == was
      }
    }
  }
}

// What waits is what was on the floor, and the meeting's latest entry is the vote for that.
spec fn State.has_just_tabled(self, before: State, name: Name, id: Int, tabled: Floor) -> Bool {
  before.meetings.row(name)?.floor == some(tabled)
    and @meetings.row(name) is some(meeting)
    and meeting.floor is :idle
    and @minutes.row((name, meeting.latest)) is some(:tabling(tabled_id, :carried, _, ballot, _))
    and tabled_id == id
    and has_majority(ballot, meeting.roll)
}

// What waited is on a floor that was idle, in the same order and with only its ids changed. That
// meeting's latest entry is the vote for it.
spec fn State.has_just_resumed(self, before: State, name: Name, id: Int, tabled: Floor) -> Bool {
  to = @resumed.row((name, id)) else return false
  meeting = @meetings.row(to.meeting) else return false
  (was, now) = (stack(tabled), stack(meeting.floor))
  before.meetings.row(to.meeting)?.floor is some(:idle)
    and now.size == was.size
    and (every at, item in now { item == Item { ..was[at], id: to.id + at } })
    and @minutes.row((to.meeting, meeting.latest))
      is some(:resuming(from, resumed_id, :carried, _, ballot, _))
    and (from, resumed_id) == (name, id)
    and has_majority(ballot, meeting.roll)
}

spec fn has_majority(ballot: Ballot, roll: [Name]) -> Bool {
  is_quorum(ballot.call, roll) and ballot.call.ayes.size > ballot.call.noes.size
}

// What's true of all the stored data. A new server starts so, and every save keeps it so.
pub spec fn State.is_valid(self) -> Bool {
  @meetings_are_within_limits()
    and @waiting_motions_are_within_limits()
    and @minutes_have_no_gaps()
    and @ids_are_never_reused()
    and @items_end_once()
    and @tabled_motions_are_in_one_place()
    and @tabled_ids_rise()
    and @motions_are_resumed_once()
    and @names_list_the_meetings()
}

pub proof fn new_state_is_valid() { claim State {}.is_valid() }

spec fn State.meetings_are_within_limits(self) -> Bool {
  every name: Name {
    if @meetings.row(name) is some(meeting) {
      meeting.roll.size <= 100
        and meeting.roll.all_distinct(member => member)
        and stays_within_limit(stack(meeting.floor))
    }
  }
}

spec fn State.waiting_motions_are_within_limits(self) -> Bool {
  every name: Name {
    every id: Int {
      if @waiting.row((name, id)) is some(tabled) { stays_within_limit(stack(tabled)) }
    }
  }
}

// R2. A meeting's entries are numbered from 1 to its latest, and there are no others.
spec fn State.minutes_have_no_gaps(self) -> Bool {
  every name: Name {
    every number: Int {
      (@minutes.row((name, number)) is not none)
        == (@meetings.row(name) is some(meeting) and 1 <= number <= meeting.latest)
    }
  }
}

// R3. An item's id is higher than that of any item that's earlier in the minutes.
spec fn State.ids_are_never_reused(self) -> Bool {
  every name: Name {
    every number: Int {
      every id: Int {
        if @adds_at(name, number, id) {
          @meetings.row(name) is some(meeting)
            and 1 <= id <= meeting.item_count
            and every earlier in 1..number {
              every earlier_id: Int {
                if @adds_at(name, earlier, earlier_id) { earlier_id < id }
              }
            }
        }
      }
    }
  }
}

// Whether this entry put the item on the stack.
spec fn State.adds_at(self, name: Name, number: Int, id: Int) -> Bool {
  match @minutes.row((name, number)) {
    some(:moved(added, ..) | :proposed(added, ..)) => added == id
    some(:resuming(_, _, _, new_ids, ..)) => new_ids.has(id)
    else => false
  }
}

// An item that was voted on, withdrawn, tabled or left to lapse isn't pending, and no other entry
// ends it.
spec fn State.items_end_once(self) -> Bool {
  every name: Name {
    every number: Int {
      every id: Int {
        if @ends_at(name, number, id) {
          @meetings.row(name) is some(meeting)
            and id <= meeting.item_count
            and (every item in stack(meeting.floor) { item.id != id })
            and every earlier in 1..number { not @ends_at(name, earlier, id) }
        }
      }
    }
  }
}

// Whether this entry took the item off the stack.
spec fn State.ends_at(self, name: Name, number: Int, id: Int) -> Bool {
  match @minutes.row((name, number)) {
    some(:voted(ended, ..) | :withdrawn(ended, ..)) => ended == id
    some(:adjourned(items) | :tabling(_, _, items, ..)) => any item in items { item.id == id }
    else => false
  }
}

// **P7.** A motion that the minutes say was tabled is either waiting or resumed, and never both.
// Its id is lower than any that's pending or still to come.
spec fn State.tabled_motions_are_in_one_place(self) -> Bool {
  every name: Name {
    (every number: Int {
      if @tabled_id_at(name, number) is some(id) { @was_tabled(name, id) }
    })
      and every id: Int {
        if @was_tabled(name, id) {
          (@waiting.row((name, id)) is none or @resumed.row((name, id)) is none)
            and @meetings.row(name) is some(meeting)
            and id <= meeting.item_count
            and every item in stack(meeting.floor) { id < item.id }
        }
      }
  }
}

spec fn State.was_tabled(self, name: Name, id: Int) -> Bool {
  @waiting.row((name, id)) is not none or @resumed.row((name, id)) is not none
}

// The id of the main motion that this entry tabled, if it did.
spec fn State.tabled_id_at(self, name: Name, number: Int) -> Int? {
  if @minutes.row((name, number)) is some(:tabling(id, :carried, ..)) { id } else { none }
}

// So WAITING, which goes by id, gives the order tabled.
spec fn State.tabled_ids_rise(self) -> Bool {
  every name: Name {
    every number: Int {
      if @tabled_id_at(name, number) is some(id) {
        every earlier in 1..number {
          if @tabled_id_at(name, earlier) is some(earlier_id) { earlier_id < id }
        }
      }
    }
  }
}

// **P7.** Every entry that resumes a motion has the one meeting and new id that `resumed` has for
// it. Ids are never reused, so there's only one such entry in all the minutes.
spec fn State.motions_are_resumed_once(self) -> Bool {
  every name: Name {
    every number: Int {
      if @minutes.row((name, number)) is some(:resuming(from, id, :carried, new_ids, ..)) {
        @resumed.row((from, id)) is some(to)
          and to.meeting == name
          and new_ids.first() == some(to.id)
      }
    }
  }
}

// R1. `names` has each meeting once, and nothing else.
spec fn State.names_list_the_meetings(self) -> Bool {
  count = @names.count_in(:all)
  if count != @meetings.count_in(:all) or count > 10_000 { return false }
  every place: Int {
    if @names.row(place) is some(name) {
      1 <= place <= count
        and @meetings.row(name) is not none
        and every earlier in 1..place { @names.row(earlier) != some(name) }
    }
  }
}
