// The stored rows as claims see them, in this module and in others. None of this is built.
part of state

pub spec fn State.stored_meeting(self, name: Name) -> Meeting? { @meetings.row(name) }

pub spec fn State.stored_entry(self, name: Name, number: Int) -> Entry? {
  @minutes.row((name, number))
}

pub spec fn State.stored_origin(self, name: Name, change: Change) -> Origin {
  if change is :resume(from, id, _) and @meetings.row(from) is some(meeting) {
    Origin {
      is_same_meeting: from == name,
      is_adjourned: meeting.floor is :adjourned,
      item_count: meeting.item_count,
      waiting: @waiting.row((from, id)),
    }
  } else {
    Origin {}
  }
}

// Where the motion that this entry tabled has gone, if it has been resumed.
pub spec fn State.stored_destination(self, name: Name, entry: Entry) -> Destination? {
  if entry is :tabling(id, ..) { @resumed.row((name, id)) } else { none }
}

// Whether these are the ids of all the motions that wait in this meeting, lowest first.
pub spec fn State.are_waiting_ids(self, name: Name, ids: [Int]) -> Bool {
  (every at in 1..ids.size { ids[at - 1] < ids[at] })
    and every id: Int { ids.has(id) == (@waiting.row((name, id)) is not none) }
}

pub spec fn State.stored_names(self) -> [Name] { @names.entries().map(row => row.1) }

// The first of SPEC.md's failures that applies to this OPEN, or none if it has to be accepted.
pub spec fn State.refusal_of_open(self, name: Name, roll: [Name]) -> Refusal? {
  if @meetings.row(name) is not none { return :exists }
  if not roll.all_distinct(member => member) { return :duplicate }
  if roll.size > 100 or @names.count_in(:all) >= 10_000 { :full } else { none }
}

// The same for any other change.
pub spec fn State.refusal_of_change(self, name: Name, seq: Int, change: Change) -> Refusal? {
  meeting = @meetings.row(name) else return :no_meeting
  if change is :resume(from, ..) and @meetings.row(from) is none { return :no_meeting }
  refusal_of(meeting, seq, change, @stored_origin(name, change))
}

// Whether every meeting and entry is as it was, but for this meeting and its latest entry.
pub spec fn State.differs_only_in(self, before: State, name: Name) -> Bool {
  @meetings.row(name) is some(meeting)
    and @meetings.differs_only_at(before.meetings, name)
    and @minutes.differs_only_at(before.minutes, (name, meeting.latest))
}
