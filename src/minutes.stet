// The entries in a meeting's minutes, and how they're written.
import ./interface { entry_text }
import ./names { Name }
import ./voting { Ballot, Result, RollCall }

pub type Entry =
  | opened(roll: List<Name>)
  | moved(id: Int, mover: Name, seconder: Name, question: Text)
  | proposed(id: Int, target: Int, mover: Name, seconder: Name, question: Text)
  | voted(id: Int, result: Result, call: RollCall, question: Text)
  | withdrawn(id: Int, member: Name, question: Text)
  | adjourned(lapsed: List<Undecided>)
  | tabling(id: Int, result: Result, tabled: List<Undecided>, ballot: Ballot, question: Text)
  | resuming(
    from: Name,
    id: Int,
    result: Result,
    new_ids: List<Int>,
    ballot: Ballot,
    question: Text,
  )
  // The minutes show `edit_text`. The reply shows `question`, which is the corrected wording.
  | corrected(id: Int, member: Name, edit_text: Text, question: Text)

// An item that was still pending at ADJOURN or TABLE. Its question is kept for SHOW.
pub data Undecided { id: Int, question: Text }

// How an item left the stack, and its question as it stood then (R8).
pub data Ending { id: Int, status: Text, question: Text }

// Returns the items that this entry took off the stack. The index of the minutes is built from
// this, so after a change here the next start may read them all.
pub fn Entry.endings(self) -> List<Ending> {
  match self {
    :opened(_) | :moved(..) | :proposed(..) | :resuming(..) | :corrected(..) => []
    :voted(id, result, _, question) => [Ending { id, status: result.code, question }]
    :withdrawn(id, _, question) => [Ending { id, status: "WITHDRAWN", question }]
    :adjourned(lapsed) =>
      lapsed.map(item => Ending { id: item.id, status: "LAPSED", question: item.question })
    :tabling(_, _, tabled, ..) =>
      tabled.map(item => Ending { id: item.id, status: "TABLED", question: item.question })
  }
}

// How a tabled item is shown once it has been resumed (R17). No entry of its own meeting says so.
pub fn Ending.resumed_as(self, meeting: Name, new_id: Int) -> Ending {
  Ending { ..self, status: "RESUMED {meeting} {new_id}" }
}

pub fn Entry.text(self) -> Text {
  claim result == entry_text(self)

  match self {
    :opened(roll) => "OPENED {list_text(roll)}"
    :moved(id, mover, seconder, question) => "MOVED {id} {mover} {seconder} {question}"
    :proposed(id, target, mover, seconder, question) =>
      "PROPOSED {id} {target} {mover} {seconder} {question}"
    :voted(id, result, call, question) => "VOTED {id} {result.code} {call_text(call)} {question}"
    :withdrawn(id, member, question) => "WITHDRAWN {id} {member} {question}"
    :adjourned(lapsed) => "ADJOURNED {list_text(lapsed.map(item => item.id))}"
    :tabling(id, result, tabled, ballot, question) => {
      ids = list_text(tabled.map(item => item.id))
      "TABLING {id} {result.code} {ids} {ballot_text(ballot)} {question}"
    }
    :resuming(from, id, result, new_ids, ballot, question) =>
      "RESUMING {from} {id} {result.code} {list_text(new_ids)} {ballot_text(ballot)} {question}"
    :corrected(id, member, edit_text, _) => "CORRECTED {id} {member} {edit_text}"
  }
}

fn call_text(call: RollCall) -> Text {
  "{list_text(call.ayes)} {list_text(call.noes)} {list_text(call.abstainers)}"
}

fn ballot_text(ballot: Ballot) -> Text {
  "{ballot.mover} {ballot.seconder} {call_text(ballot.call)}"
}

// Writes a list as the protocol does.
pub fn list_text<T: Shown>(items: [T]) -> Text {
  if items.is_empty() { "-" } else { items.map(item => "{item}").join(",") }
}
