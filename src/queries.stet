// Answers the requests that only read.
import ./minutes { list_text }
import ./protocol { Query }
import ./state { State }

pub fn run(state: State, query: Query) -> Text {
  match query {
    :entry(name, number) => "OK {number} {state.entry(name, number).text()}"
    :list => "OK {list_text(state.meeting_names())}"
  }
}
