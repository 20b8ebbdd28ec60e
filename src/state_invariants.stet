// What every save is proved to keep, by `rules` in state.stet. None of this is built.
//
// Rule                                   Kept by
// ------------------------------------   --------------------------------------------------------
// R1. Meetings stay, with their rolls    keeps_meetings_of
// R1. LIST has each once, in order       names_list_the_meetings, keeps_order_of
// R2. Entries are numbered from 1        minutes_have_no_gaps
// R2. Entries never change               `rules` itself
// R3. Ids are never reused               ids_are_never_reused
// R8. An item leaves the stack once      items_end_once
// R12. An adjourned meeting is fixed     keeps_meetings_of
// R15. WAITING is in the order tabled    tabled_ids_rise
// P7. A tabled motion is never lost      tabled_motions_are_in_one_place, keeps_tabled_motions_of
// P7. It's never resumed twice           motions_are_resumed_once, keeps_tabled_motions_of
// P8. It comes back as it was tabled     keeps_tabled_motions_of, by has_just_resumed
// P9. Both take a recorded majority      keeps_tabled_motions_of, by has_majority
// The limit on rolls and pending words   meetings_are_within_limits
// The limit on tabled words              waiting_motions_are_within_limits
// The limit on meetings                  names_list_the_meetings
//
// The limit on entries, and the soundness of a floor, are claims on Meeting in meeting.stet.
part of state

// ## How one save may differ from the last

// R1 and R12. A meeting is never deleted, its roll is fixed, and once adjourned it never changes.
spec fn State.keeps_meetings_of(self, before: State) -> Bool {
  every name: Name {
    if before.meetings.row(name) is some(was) {
      @meetings.row(name) is some(now)
        and now.roll == was.roll
        and (was.floor is not :adjourned or identical(now, was))
    }
  }
}

// R1. A meeting keeps its place in the list, so a new one can only go last.
spec fn State.keeps_order_of(self, before: State) -> Bool {
  every place: Int {
    if before.names.row(place) is some(name) { @names.row(place) == some(name) }
  }
}

// **P7 to P9.** A motion goes from the floor to `waiting`, and from there to one floor and to
// `resumed`, where it stays. Nothing else happens to those tables.
spec fn State.keeps_tabled_motions_of(self, before: State) -> Bool {
  every name: Name {
    every id: Int {
      (was, now) = (before.waiting.row((name, id)), @waiting.row((name, id)))
      keeps_destination = @resumed.row((name, id)) == before.resumed.row((name, id))
      if was is some(tabled) and now is none {
        before.resumed.row((name, id)) is none and @has_just_resumed(before, name, id, tabled)
      } else if was is none and now is some(tabled) {
        keeps_destination and @has_just_tabled(before, name, id, tabled)
      } else {
        keeps_destination and now == was
      }
    }
  }
}

// What waits is what was on the floor, and the meeting's latest entry is the vote for that.
spec fn State.has_just_tabled(self, before: State, name: Name, id: Int, tabled: Floor) -> Bool {
  before.meetings.row(name)?.floor == some(tabled)
    and @meetings.row(name) is some(meeting)
    and meeting.floor is :idle
    and @minutes.row((name, meeting.latest)) is some(:tabling(tabled_id, :carried, _, ballot, _))
    and tabled_id == id
    and has_majority(ballot, meeting.roll)
}

// What waited is on a floor that was idle, in the same order and with only its ids changed. That
// meeting's latest entry is the vote for it.
spec fn State.has_just_resumed(self, before: State, name: Name, id: Int, tabled: Floor) -> Bool {
  to = @resumed.row((name, id)) else return false
  meeting = @meetings.row(to.meeting) else return false
  (was, now) = (stack(tabled), stack(meeting.floor))
  before.meetings.row(to.meeting)?.floor is some(:idle)
    and now.size == was.size
    and (every at, item in now { item == Item { ..was[at], id: to.id + at } })
    and @minutes.row((to.meeting, meeting.latest))
      is some(:resuming(from, resumed_id, :carried, _, ballot, _))
    and (from, resumed_id) == (name, id)
    and has_majority(ballot, meeting.roll)
}

spec fn has_majority(ballot: Ballot, roll: [Name]) -> Bool {
  is_quorum(ballot.call, roll) and ballot.call.ayes.size > ballot.call.noes.size
}

// ## What's true of all the stored data

// A new server starts so, and every save keeps it so.
pub spec fn State.is_valid(self) -> Bool {
  @meetings_are_within_limits()
    and @waiting_motions_are_within_limits()
    and @minutes_have_no_gaps()
    and @ids_are_never_reused()
    and @items_end_once()
    and @tabled_motions_are_in_one_place()
    and @tabled_ids_rise()
    and @motions_are_resumed_once()
    and @names_list_the_meetings()
}

pub proof fn new_state_is_valid() { claim State {}.is_valid() }

spec fn State.meetings_are_within_limits(self) -> Bool {
  every name: Name {
    if @meetings.row(name) is some(meeting) {
      meeting.roll.size <= 100
        and meeting.roll.all_distinct(member => member)
        and stays_within_limit(stack(meeting.floor))
    }
  }
}

spec fn State.waiting_motions_are_within_limits(self) -> Bool {
  every name: Name {
    every id: Int {
      if @waiting.row((name, id)) is some(tabled) { stays_within_limit(stack(tabled)) }
    }
  }
}

// R2. A meeting's entries are numbered from 1 to its latest, and there are no others.
spec fn State.minutes_have_no_gaps(self) -> Bool {
  every name: Name {
    every number: Int {
      (@minutes.row((name, number)) is not none)
        == (@meetings.row(name) is some(meeting) and 1 <= number <= meeting.latest)
    }
  }
}

// R3. An item's id is higher than that of any item that's earlier in the minutes.
spec fn State.ids_are_never_reused(self) -> Bool {
  every name: Name {
    every number: Int {
      every id: Int {
        if @adds_at(name, number, id) {
          @meetings.row(name) is some(meeting)
            and 1 <= id <= meeting.item_count
            and every earlier in 1..number {
              every earlier_id: Int {
                if @adds_at(name, earlier, earlier_id) { earlier_id < id }
              }
            }
        }
      }
    }
  }
}

// Whether this entry put the item on the stack.
spec fn State.adds_at(self, name: Name, number: Int, id: Int) -> Bool {
  match @minutes.row((name, number)) {
    some(:moved(added, ..) | :proposed(added, ..)) => added == id
    some(:resuming(_, _, _, new_ids, ..)) => new_ids.has(id)
    else => false
  }
}

// R8. An item that was voted on, withdrawn, tabled or left to lapse isn't pending, and no other
// entry ends it.
spec fn State.items_end_once(self) -> Bool {
  every name: Name {
    every number: Int {
      every id: Int {
        if @ends_at(name, number, id) {
          @meetings.row(name) is some(meeting)
            and id <= meeting.item_count
            and (every item in stack(meeting.floor) { item.id != id })
            and every earlier in 1..number { not @ends_at(name, earlier, id) }
        }
      }
    }
  }
}

// Whether this entry took the item off the stack.
spec fn State.ends_at(self, name: Name, number: Int, id: Int) -> Bool {
  match @minutes.row((name, number)) {
    some(:voted(ended, ..) | :withdrawn(ended, ..)) => ended == id
    some(:adjourned(items) | :tabling(_, _, items, ..)) => any item in items { item.id == id }
    else => false
  }
}

// **P7.** A motion that the minutes say was tabled is either waiting or resumed, and never both.
// Its id is lower than any that's pending or still to come.
spec fn State.tabled_motions_are_in_one_place(self) -> Bool {
  every name: Name {
    (every number: Int {
      if @tabled_id_at(name, number) is some(id) { @was_tabled(name, id) }
    })
      and every id: Int {
        if @was_tabled(name, id) {
          (@waiting.row((name, id)) is none or @resumed.row((name, id)) is none)
            and @meetings.row(name) is some(meeting)
            and id <= meeting.item_count
            and every item in stack(meeting.floor) { id < item.id }
        }
      }
  }
}

spec fn State.was_tabled(self, name: Name, id: Int) -> Bool {
  @waiting.row((name, id)) is not none or @resumed.row((name, id)) is not none
}

// The id of the main motion that this entry tabled, if it did.
spec fn State.tabled_id_at(self, name: Name, number: Int) -> Int? {
  if @minutes.row((name, number)) is some(:tabling(id, :carried, ..)) { id } else { none }
}

// R15. Tabled ids rise, so WAITING, which goes by id, gives the order tabled.
spec fn State.tabled_ids_rise(self) -> Bool {
  every name: Name {
    every number: Int {
      if @tabled_id_at(name, number) is some(id) {
        every earlier in 1..number {
          if @tabled_id_at(name, earlier) is some(earlier_id) { earlier_id < id }
        }
      }
    }
  }
}

// **P7.** Every entry that resumes a motion has the one meeting and new id that `resumed` has for
// it. Ids are never reused, so there's only one such entry in all the minutes.
spec fn State.motions_are_resumed_once(self) -> Bool {
  every name: Name {
    every number: Int {
      if @minutes.row((name, number)) is some(:resuming(from, id, :carried, new_ids, ..)) {
        @resumed.row((from, id)) is some(to)
          and to.meeting == name
          and new_ids.first() == some(to.id)
      }
    }
  }
}

// R1. `names` has each meeting once, and nothing else.
spec fn State.names_list_the_meetings(self) -> Bool {
  count = @names.count_in(:all)
  if count != @meetings.count_in(:all) or count > 10_000 { return false }
  every place: Int {
    if @names.row(place) is some(name) {
      1 <= place <= count
        and @meetings.row(name) is not none
        and every earlier in 1..place { @names.row(earlier) != some(name) }
    }
  }
}
