// SPEC.md's "Interface", restated for the claims to use. Like procedure.stet, it calls none of the
// server's code.
import ./floor { Floor }
import ./minutes { Entry }
import ./names { Name }
import ./procedure { stack }
import ./voting { Result, RollCall }

// ## Replies

// The reply to the change that added this entry.
pub spec fn change_reply(number: Int, entry: Entry) -> [u8] {
  match entry {
    :opened(_) | :withdrawn(..) | :adjourned(_) => "OK {number}"
    :moved(id, ..) | :proposed(id, ..) => "OK {number} {id}"
    :voted(_, outcome, call, question) => {
      counts = "{call.ayes.size} {call.noes.size} {call.abstainers.size}"
      "OK {number} " + outcome_word(outcome) + " " + counts + " " + question
    }
  }
}

pub spec fn floor_reply(latest: Int, floor: Floor) -> [u8] {
  items = stack(floor)
  state: Str = match items.size {
    0 => if floor is :adjourned { "ADJOURNED" } else { "IDLE" }
    1 => "MAIN"
    2 => "PRIMARY"
    else => "SECONDARY"
  }

  "OK {latest} {state} " + id_list(items.map(item => item.id))
}

pub spec fn entry_text(entry: Entry) -> [u8] {
  match entry {
    :opened(roll) => "OPENED " + name_list(roll)
    :moved(id, mover, seconder, question) => "MOVED {id} {mover} {seconder} " + question
    :proposed(id, target, mover, seconder, question) =>
      "PROPOSED {id} {target} {mover} {seconder} " + question
    :voted(id, outcome, call, question) =>
      "VOTED {id} " + outcome_word(outcome) + " " + roll_call_text(call) + " " + question
    :withdrawn(id, member, question) => "WITHDRAWN {id} {member} " + question
    :adjourned(lapsed) => "ADJOURNED " + id_list(lapsed.map(item => item.id))
  }
}

spec fn outcome_word(outcome: Result) -> [u8] {
  if outcome is :carried { "CARRIED" } else { "FAILED" }
}

spec fn roll_call_text(call: RollCall) -> [u8] {
  name_list(call.ayes) + " " + name_list(call.noes) + " " + name_list(call.abstainers)
}

spec fn name_list(names: [Name]) -> [u8] {
  if names.size == 0 { "-" } else { names.join(",") }
}

spec fn id_list(ids: [Int]) -> [u8] {
  if ids.size == 0 { "-" } else { ids.map(id => signed_decimal(id)).join(",") }
}
