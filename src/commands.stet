// Carries out the requests that change something, and words their replies.
import ./minutes { Entry }
import ./protocol { Command }
import ./state { State }

pub fn run(edit state: State, command: Command) -> Text {
  match command {
    :open(name, roll) => reply(1, state.open(name, roll))
    :change(name, seq, change) => {
      entry = state.step(name, seq, change)
      reply(seq + 1, entry)
    }
  }
}

fn reply(number: Int, entry: Entry) -> Text {
  match entry {
    :opened(_) | :withdrawn(..) | :adjourned(_) => "OK {number}"
    :moved(id, ..) | :proposed(id, ..) => "OK {number} {id}"
    :voted(_, result, call, question) => {
      counts = "{call.ayes.size} {call.noes.size} {call.abstainers.size}"
      "OK {number} {result.code} {counts} {question}"
    }
  }
}
