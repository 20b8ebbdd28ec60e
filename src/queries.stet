// Answers the requests that only read.
import ./minutes { list_text }
import ./protocol { Query }
import ./refusal { Refusal }
import ./state { State }

pub fn run(state: State, query: Query) -> Text {
  match query {
    :floor(name) => {
      meeting = state.meeting(name)
      "OK {meeting.latest} {meeting.floor.state_name()} {list_text(meeting.floor.pending_ids())}"
    }
    :show(name, id) => {
      if state.meeting(name).floor.question(id) is some(question) {
        return "OK {id} PENDING {question}"
      }

      ending = state.ending(name, id) else fail Refusal.no_item
      "OK {id} {ending.status} {ending.question}"
    }
    :entry(name, number) => "OK {number} {state.entry(name, number).text()}"
    :list => "OK {list_text(state.meeting_names())}"
  }
}
