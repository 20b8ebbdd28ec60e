// Carries out the requests that change something, and words their replies.
import ./protocol { Command }
import ./state { State }

pub fn run(edit state: State, command: Command) -> Text {
  match command {
    :open(name, roll) => {
      state.open(name, roll)
      "OK 1"
    }
  }
}
