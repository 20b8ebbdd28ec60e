// Runs the built server at SPEC.md's largest sizes, on real sockets and a real disk.
import exec
import tasks
import ./harness { Exchange, expect_replies, send, start_server, stop_server }

fn main() {
  server = start_server()
  fill_server()
  amend_many_times()
  vote_from_many_connections()
  table_many_motions()
  resume_from_many_meetings()
  correct_many_times()
  _ = exec.stop(server, :kill, 10s)

  restarted = start_server()
  check_what_was_saved()
  check_what_was_tabled()
  check_what_was_corrected()
  stop_server(restarted)
}

fn fill_server() {
  roll = longest_roll()
  expect_replies(List.filled_by(10_000, i => ("OPEN {name(i)} {roll}", "OK 1")))
  expect_replies([("OPEN more ann", "ERR FULL")])
}

// Gives meeting 0 all 2,000 entries, each of which replaces a whole wording of 2,000 words.
fn amend_many_times() {
  (meeting, movers, roll) = (name(0), "{name(0)} {name(1)}", longest_roll())
  var exchanges: List<Exchange> = [
    ("MOVE {meeting} 1 {movers} {longest_wording(0)}", "OK 2 1"),
    ("AMEND {meeting} 2 1 {movers} 1 2000 {longest_wording(2)}", "OK 3 2"),
  ]
  for id in 3..=1_000 {
    seq = 2 * id - 3
    exchanges.push(
      ("AMEND {meeting} {seq} 2 {movers} 1 2000 {longest_wording(id)}", "OK {seq + 1} {id}")
    )
    exchanges.push(
      ("VOTE {meeting} {seq + 1} {id} {roll} - -", "OK {seq + 2} CARRIED 100 0 0 {question(id)}")
    )
  }

  exchanges.push(("VOTE {meeting} 1999 2 {roll} - -", "ERR FULL"))
  exchanges.push(("ADJOURN {meeting} 1999", "OK 2000"))
  expect_replies(exchanges)
}

fn vote_from_many_connections() {
  expect_replies([("MOVE {name(1)} 1 {name(0)} {name(1)} Buy buses", "OK 2 1")])
  vote: Text = "VOTE {name(1)} 2 1 {longest_roll()} - -"
  replies = tasks.map_index(100, _ => send([vote])[0])
  accepted = replies.count(reply => reply == "OK 3 CARRIED 100 0 0 Buy buses")
  if accepted != 1 or replies.count(reply => reply == "ERR STALE 3") != 99 {
    panic("one vote should get OK, and the rest STALE")
  }
}

// Fills meeting 2 with tabled motions of the longest wording, and adjourns it. The first has two
// such amendments, whose ids are 2 and 3.
fn table_many_motions() {
  (meeting, movers) = (name(2), "{name(0)} {name(1)}")
  var exchanges: List<Exchange> = [
    ("MOVE {meeting} 1 {movers} {longest_wording(1)}", "OK 2 1"),
    ("AMEND {meeting} 2 1 {movers} 1 2000 {longest_wording(2)}", "OK 3 2"),
    ("AMEND {meeting} 3 2 {movers} 1 2000 {longest_wording(3)}", "OK 4 3"),
    ("TABLE {meeting} 4 1 {longest_ballot()}", "OK 5 CARRIED 100 0 0 1,2,3"),
  ]
  for id in 4..=1_000 {
    seq = 2 * id - 3
    exchanges.push(("MOVE {meeting} {seq} {movers} {longest_wording(id)}", "OK {seq + 1} {id}"))
    exchanges.push(
      ("TABLE {meeting} {seq + 1} {id} {longest_ballot()}", "OK {seq + 2} CARRIED 100 0 0 {id}")
    )
  }

  exchanges.push(("ADJOURN {meeting} 1999", "OK 2000"))
  expect_replies(exchanges)
}

fn resume_from_many_meetings() {
  replies =
    tasks.map_index(100, i => send(["RESUME {name(100 + i)} 1 {name(2)} 4 {longest_ballot()}"])[0])
  accepted = replies.count(reply => reply == "OK 2 CARRIED 100 0 0 1")
  if accepted != 1 or replies.count(reply => reply == "ERR NOT_TABLED") != 99 {
    panic("one meeting should get the motion, and the rest NOT_TABLED")
  }
}

// Nearly fills meeting 4 with corrections, each of which replaces a whole wording of 2,000 words.
fn correct_many_times() {
  (meeting, mover, movers) = (name(4), name(0), "{name(0)} {name(1)}")
  var exchanges: List<Exchange> = [("MOVE {meeting} 1 {movers} {longest_wording(2)}", "OK 2 1")]
  for number in 3..=1_997 {
    wording = longest_wording(number)
    exchanges.push(
      ("CORRECT {meeting} {number - 1} 1 {mover} 1 2000 {wording}", "OK {number} {wording}")
    )
  }

  expect_replies(exchanges)
}

fn check_what_was_corrected() {
  (meeting, mover) = (name(4), name(0))
  expect_replies([
    ("ENTRY {meeting} 1997", "OK 1997 CORRECTED 1 {mover} {question(1_997)}"),
    ("AMEND {meeting} 1997 1 {mover} {name(1)} 2000 1 bb", "OK 1998 2"),
    ("CORRECT {meeting} 1998 1 {mover} 1 1999 {"b".repeat(3_998)}", "ERR TOO_LONG"),
    (
      "CORRECT {meeting} 1998 1 {mover} 1 1999 {"b".repeat(3_997)}",
      "OK 1999 {"b".repeat(3_997)} aa",
    ),
    ("SHOW {meeting} 2", `OK 2 PENDING AT 2 STRIKE 1 "aa" INSERT "bb"`),
  ])
}

fn check_what_was_tabled() {
  (from, meeting, ballot) = (name(2), name(3), longest_ballot())
  expect_replies([
    ("WAITING {from}", "OK 1,{List.filled_by(996, i => "{i + 5}").join(",")}"),
    ("SHOW {from} 1000", "OK 1000 TABLED {longest_wording(1_000)}"),
    ("RESUME {meeting} 1 {from} 4 {ballot}", "ERR NOT_TABLED"),
    ("RESUME {meeting} 1 {from} 1 {ballot}", "OK 2 CARRIED 100 0 0 1,2,3"),
    ("ENTRY {meeting} 2", "OK 2 RESUMING {from} 1 CARRIED 1,2,3 {ballot} {longest_wording(1)}"),
    ("SHOW {meeting} 3", "OK 3 PENDING {question(3)}"),
    ("SHOW {from} 3", "OK 3 RESUMED {meeting} 3 {question(3)}"),
  ])
}

fn check_what_was_saved() {
  (meeting, roll) = (name(0), longest_roll())
  var exchanges: List<Exchange> = [
    ("LIST", "OK {List.filled_by(10_000, i => name(i)).join(",")}"),
    ("FLOOR {name(1)}", "OK 3 IDLE -"),
    ("ENTRY {name(9_999)} 1", "OK 1 OPENED {roll}"),
    ("ENTRY {meeting} 2000", "OK 2000 ADJOURNED 1,2"),
    ("SHOW {meeting} 1", "OK 1 LAPSED {longest_wording(0)}"),
  ]
  for id in 3..=1_000 {
    number = 2 * id - 1
    exchanges.push(("SHOW {meeting} {id}", "OK {id} CARRIED {question(id)}"))
    exchanges.push(
      ("ENTRY {meeting} {number}", "OK {number} VOTED {id} CARRIED {roll} - - {question(id)}")
    )
  }

  expect_replies(exchanges)
}

// ## The largest values

fn name(number: Int) -> Text { "n{number.zero_pad(31)}" }

fn longest_roll() -> Text { List.filled_by(100, i => name(i)).join(",") }

fn longest_ballot() -> Text { "{name(0)} {name(1)} {longest_roll()} - -" }

// This has 2,000 words in 4,000 bytes, and is different for each id.
fn longest_wording(id: Int) -> Text {
  digits = id.zero_pad(4).chars.map(digit => "{digit}")
  "{digits.join(" ")} {"a ".repeat(1_995)}aa"
}

fn question(id: Int) -> Text {
  "AT 1 STRIKE 2000 \"{longest_wording(id - 1)}\" INSERT \"{longest_wording(id)}\""
}
