// Helpers for tests that send requests to a State, with no network or disk.
import ./commands
import ./protocol
import ./queries
import ./state { State }

// Answers a request as talk.stet does, but doesn't roll back a refused one's edits.
pub fn send(edit state: State, line: [u8]) -> Text {
  respond(edit state, line) catch refusal { "ERR {refusal.code()}" }
}

fn respond(edit state: State, line: [u8]) -> Text {
  match protocol.parse(line) {
    :command(command) => commands.run(edit state, command)
    :query(query) => queries.run(state, query)
  }
}

// Sends each request in turn to a new server, and expects the reply that's beside it.
pub fn expect_replies(exchanges: [(Str, Str)]) {
  var state = State.new()
  for (request, reply) in exchanges {
    expect (request, send(edit state, request)[..]) == (request, reply)
  }
}
