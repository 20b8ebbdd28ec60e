// Carries out the requests that change something, and words their replies.
import ./interface { change_reply }
import ./minutes { Entry, list_text }
import ./procedure { is_step }
import ./protocol { Command }
import ./state { State }
import ./voting { Result, RollCall }

pub fn run(edit state: State, command: Command) -> Text {
  // A valid change gets its OK, and a refusal reaches the caller as it is.
  claim if command is :change(name, seq, change) {
    if (old state).refusal_of_change(name, seq, change) is some(refusal) {
      fails refusal
    } else {
      succeeds
    }
  }

  claim if command is :open(name, roll) {
    if (old state).refusal_of_open(name, roll) is some(refusal) { fails refusal } else { succeeds }
  }

  // A refusal changes nothing, and no request touches a meeting that it doesn't name (R1).
  claim if fails { identical(state, old state) }
  claim if succeeds and command is :open(name, _) | :change(name, ..) {
    state.differs_only_in(old state, name)
  }

  // The reply tells of the entry that was stored, and that records the change that was asked for.
  claim if succeeds and command is :change(name, _, change) {
    (old state).stored_meeting(name) is some(before)
      and state.stored_meeting(name) is some(after)
      and state.stored_entry(name, after.latest) is some(entry)
      and is_step(before, change, (old state).stored_origin(name, change), after, entry)
      and result == change_reply(after.latest, entry)
  }

  claim if succeeds and command is :open(name, roll) {
    state.stored_meeting(name) is some(opened)
      and opened.roll == roll
      and opened.latest == 1
      and opened.floor is :idle
      and state.stored_entry(name, 1) == some(Entry.opened(roll))
      and result == "OK 1"
  }

  match command {
    :open(name, roll) => reply(1, state.open(name, roll))
    :change(name, seq, change) => {
      entry = state.step(name, seq, change)
      reply(seq + 1, entry)
    }
  }
}

fn reply(number: Int, entry: Entry) -> Text {
  match entry {
    :opened(_) | :withdrawn(..) | :adjourned(_) => "OK {number}"
    :moved(id, ..) | :proposed(id, ..) => "OK {number} {id}"
    :voted(_, result, call, question) => "OK {number} {tally(result, call)} {question}"
    :tabling(_, result, tabled, ballot, _) =>
      "OK {number} {tally(result, ballot.call)} {list_text(tabled.map(item => item.id))}"
    :resuming(_, _, result, new_ids, ballot, _) =>
      "OK {number} {tally(result, ballot.call)} {list_text(new_ids)}"
    :corrected(_, _, _, question) => "OK {number} {question}"
  }
}

fn tally(result: Result, call: RollCall) -> Text {
  "{result.code} {call.ayes.size} {call.noes.size} {call.abstainers.size}"
}
