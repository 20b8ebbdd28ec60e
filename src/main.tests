// Helpers for the tests in scenes/, which run the real main on a simulated network, disk and clock.
import server/scenarios { write_bytes }
import ./model { Model }

pub fn run_scene(autostart: Bool = true, scene: fn()) { scenarios.run(main, autostart, scene) }

// ## Talking to the server

// Sends bytes on the named connection, which stays open, and returns what comes back.
pub fn send(connection: Str, bytes: [u8]) -> Text {
  write_bytes(connection, bytes, 10s).bytes().utf8_lossy()
}

// Sends one request, and returns its reply without the LF. That's empty if there was no reply.
pub fn ask(connection: Str, request: Str) -> Text {
  send(connection, "{request}\n").trim_suffix("\n")
}

// ## Comparing it with the model

// Sends each request to the server and to the model, and expects the same reply from each.
pub fn send_to_both(connection: Str, edit model: Model, requests: [Str]) {
  for request in requests {
    expect (request, ask(connection, request)) == (request, model.reply(request))
  }
}

// In the server and a new model, leaves an amended motion waiting in may, and june open and idle.
pub fn model_with_a_tabled_motion() -> Model {
  var model = Model {}
  send_to_both("setup", edit model, [
    "OPEN may ann,bob",
    "MOVE may 1 ann bob Buy två buses",
    "AMEND may 2 1 bob ann 2 1 tre",
    "TABLE may 3 1 ann bob ann,bob - -",
    "ADJOURN may 4",
    "OPEN june ann,bob",
  ])

  model
}

// Asks for all that the server knows of the model's meetings, and expects what the model says.
pub fn expect_state_of(take model: Model) {
  queries = all_queries(model)
  replies = queries.map(query => model.reply(query))
  expect ask("reader", queries.join("\n")).lines() == replies.map(reply => reply[..])
}

pub fn all_queries(model: Model) -> List<Text> {
  var queries: List<Text> = ["LIST"]
  for name, meeting in model.meetings {
    queries.extend(["FLOOR {name}", "WAITING {name}"])
    for number in 1..=meeting.entries.size + 1 { queries.push("ENTRY {name} {number}") }
    for id in 1..=meeting.item_count + 1 { queries.push("SHOW {name} {id}") }
  }

  queries
}
