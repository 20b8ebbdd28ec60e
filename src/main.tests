// These tests run the real main on a simulated network, disk and clock.
import random
import tasks
import server/scenarios {
  close, kill, power_loss, send_sigterm, set_disk_fault, start, wait, write_bytes,
}
import ./model { Model }
import ./traffic

with scenarios

// Sends bytes on the named connection, which stays open, and returns what comes back.
fn send(connection: Str, bytes: [u8]) -> Text {
  write_bytes(connection, bytes, 10s).bytes().utf8_lossy()
}

// Sends one request, and returns its reply without the LF. That's empty if there was no reply.
fn ask(connection: Str, request: Str) -> Text { send(connection, "{request}\n").trim_suffix("\n") }

// Sends each request to the server and to the model, and expects the same reply from each.
fn send_to_both(connection: Str, edit model: Model, requests: [Str]) {
  for request in requests {
    expect (request, ask(connection, request)) == (request, model.reply(request))
  }
}

test "a meeting is shared by all connections, and survives a power failure" {
  scenarios.run(main, () => {
    expect ask("a", "OPEN june ann,bob") == "OK 1"
    expect ask("b", "OPEN june cy") == "ERR EXISTS"

    power_loss()
    start([])
    expect ask("c", "OPEN june cy") == "ERR EXISTS"
    expect ask("c", "LIST") == "OK june"
    expect ask("c", "ENTRY june 1") == "OK 1 OPENED ann,bob"
  })
}

test "a motion is amended twice over, voted, and found in the minutes after a restart" {
  scenarios.run(main, () => {
    expect ask("a", "OPEN june ann,bob,cy") == "OK 1"
    expect ask("a", "MOVE june 1 ann bob Buy two buses") == "OK 2 1"
    expect ask("a", "AMEND june 2 1 bob cy 2 1 three") == "OK 3 2"
    expect ask("a", "AMEND june 3 2 cy ann 2 0 electric") == "OK 4 3"
    expect ask("a", "VOTE june 4 1 ann,bob,cy - -") == "ERR AMENDMENT_PENDING 3"
    expect ask("a", "VOTE june 4 3 ann,cy bob -")
      == `OK 5 CARRIED 2 1 0 AT 2 STRIKE 0 "" INSERT "electric"`
    expect ask("a", "VOTE june 5 2 ann - -") == "ERR NO_QUORUM"
    expect ask("a", "VOTE june 5 2 bob - cy")
      == `OK 6 CARRIED 1 0 1 AT 2 STRIKE 1 "two" INSERT "three electric"`
    expect ask("b", "VOTE june 5 1 ann,bob cy -") == "ERR STALE 6"
    expect ask("a", "VOTE june 6 1 cy ann bob") == "OK 7 FAILED 1 1 1 Buy three electric buses"

    kill()
    start([])
    expect ask("c", "ENTRY june 7") == "OK 7 VOTED 1 FAILED cy ann bob Buy three electric buses"
  })
}

test "a motion is tabled in one meeting, and resumed in the next after a restart" {
  scenarios.run(main, () => {
    expect ask("a", "OPEN june ann,bob,cy") == "OK 1"
    for id in 1..=3 {
      expect ask("a", "MOVE june {2 * id - 1} ann bob Buy buses") == "OK {2 * id} {id}"
      expect ask("a", "WITHDRAW june {2 * id} {id} ann") == "OK {2 * id + 1}"
    }

    expect ask("a", "MOVE june 7 ann bob Repave Mill Road") == "OK 8 4"
    expect ask("a", "AMEND june 8 4 bob cy 2 1 High") == "OK 9 5"
    expect ask("a", "TABLE june 9 4 cy ann ann,cy bob -") == "OK 10 CARRIED 2 1 0 4,5"
    expect ask("a", "ADJOURN june 10") == "OK 11"

    power_loss()
    start([])
    expect ask("b", "OPEN july ann,cy,dee") == "OK 1"
    expect ask("b", "RESUME july 1 june 4 dee ann ann,dee - cy") == "OK 2 CARRIED 2 0 1 1,2"
    expect ask("b", "SHOW june 5") == `OK 5 RESUMED july 2 AT 2 STRIKE 1 "Mill" INSERT "High"`
    expect ask("b", "ENTRY july 2")
      == "OK 2 RESUMING june 4 CARRIED 1,2 dee ann ann,dee - cy Repave Mill Road"
  })
}

test "a resumed motion is corrected, both before and after its amendment is settled" {
  scenarios.run(main, () => {
    var model = Model {}
    send_to_both("a", edit model, [
      "OPEN june ann,bob,cy",
      "MOVE june 1 ann bob Repave Mill Road",
      "AMEND june 2 1 bob cy 2 1 High",
      "TABLE june 3 1 cy ann ann,cy bob -",
      "ADJOURN june 4",
    ])

    power_loss()
    start([])
    expect ask("b", "OPEN july ann,cy,dee") == "OK 1"
    expect ask("b", "RESUME july 1 june 1 dee ann ann,dee - cy") == "OK 2 CARRIED 2 0 1 1,2"
    expect ask("b", "CORRECT july 2 1 cy 3 1 Street") == "ERR NOT_MOVER"
    expect ask("b", "CORRECT july 2 1 ann 3 1 Street") == "OK 3 Repave Mill Street"
    expect ask("b", "ENTRY july 3") == `OK 3 CORRECTED 1 ann AT 3 STRIKE 1 "Road" INSERT "Street"`
    expect ask("b", "CORRECT july 3 2 ann 1 1 Low") == "ERR NOT_MAIN"
    expect ask("b", "VOTE july 3 2 ann,cy dee -")
      == `OK 4 CARRIED 2 1 0 AT 2 STRIKE 1 "Mill" INSERT "High"`
    expect ask("b", "CORRECT july 4 1 ann 2 0 the") == "OK 5 Repave the High Street"
    expect ask("b", "CORRECT july 5 1 ann 1 4") == "ERR EMPTY"
    expect ask("b", "VOTE july 5 1 ann,cy,dee - -") == "OK 6 CARRIED 3 0 0 Repave the High Street"
  })
}

test "an amended motion is corrected, tabled and resumed, and lapses under its new ids" {
  scenarios.run(main, () => {
    var model = Model {}
    send_to_both("setup", edit model, [
      "OPEN june ann,bob,cy",
      "ADJOURN june 1",
      "OPEN july ann,cy,dee",
      "OPEN august ann,bob,cy",
      "MOVE august 1 ann bob Buy two busses today",
      "AMEND august 2 1 bob cy 2 2 a tram",
      "VOTE august 3 2 bob ann,cy -",
      "CORRECT august 4 1 ann 3 1 buses",
    ])

    expect ask("a", "AMEND august 5 1 bob cy 4 2 trams") == "ERR RANGE"
    expect ask("a", "AMEND august 5 1 bob cy 3 1 trams") == "OK 6 3"
    expect ask("a", "AMEND august 6 3 cy ann 1 1 buses") == "ERR NO_CHANGE"
    expect ask("a", "AMEND august 6 3 cy ann 1 0 electric") == "OK 7 4"
    expect ask("a", "AMEND august 7 4 ann bob 1 1 new") == "ERR TOO_DEEP"

    // The amendment's start moves, but not in the entry that proposed it.
    trams = `AT 4 STRIKE 1 "buses" INSERT "trams"`
    expect ask("a", "CORRECT august 7 1 ann 2 0 just") == "OK 8 Buy just two buses today"
    expect ask("a", "SHOW august 3") == "OK 3 PENDING {trams}"
    expect ask("a", "ENTRY august 6")
      == `OK 6 PROPOSED 3 1 bob cy AT 3 STRIKE 1 "buses" INSERT "trams"`

    expect ask("a", "WITHDRAW august 8 4 dee") == "ERR NOT_MEMBER"
    expect ask("a", "WITHDRAW august 8 4 ann") == "ERR NOT_MOVER"
    expect ask("a", "WITHDRAW august 8 4 cy") == "OK 9"
    expect ask("a", "SHOW august 4") == `OK 4 WITHDRAWN AT 1 STRIKE 0 "" INSERT "electric"`

    expect ask("a", "TABLE august 9 1 ann ann dee - -") == "ERR NOT_MEMBER"
    expect ask("a", "TABLE august 9 1 ann ann ann - -") == "ERR DUPLICATE"
    expect ask("a", "TABLE august 9 1 ann bob ann bob cy") == "OK 10 FAILED 1 1 1 -"
    expect ask("a", "TABLE august 10 1 ann bob ann,bob - -") == "OK 11 CARRIED 2 0 0 1,3"
    expect ask("a", "WAITING august") == "OK 1"

    expect ask("b", "RESUME june 0 may 1 ann cy ann,cy - -") == "ERR NO_MEETING"
    expect ask("b", "RESUME july 1 august 3 ann cy ann,cy - -") == "ERR NOT_TABLED"
    expect ask("b", "RESUME july 1 august 1 ann cy ann,cy - -") == "ERR STILL_OPEN"
    expect ask("b", "RESUME august 11 august 1 bob cy bob cy -") == "OK 12 FAILED 1 1 0 -"
    expect ask("b", "SHOW august 3") == "OK 3 TABLED {trams}"

    expect ask("a", "RESUME august 12 august 1 bob cy bob,cy - -") == "OK 13 CARRIED 2 0 0 5,6"
    expect ask("a", "MOVE august 13 ann bob Sell the vans") == "ERR FLOOR_BUSY"
    expect ask("a", "ADJOURN august 13") == "OK 14"

    if each(true, false) { kill() } else { send_sigterm() }
    start([])
    expect send("c", "ENTRY august 14\r\nSHOW august 3\nSHOW august 6\nWAITING august\n")
      == "OK 14 ADJOURNED 5,6\nOK 3 RESUMED august 6 {trams}\nOK 6 LAPSED {trams}\nOK -\n"
    expect send("c", "\nlist\nFLOOR  august\nADJOURN august 14\n")
      == "ERR MISSING\nERR UNKNOWN_COMMAND\nERR MALFORMED\nERR ADJOURNED\n"
  })
}

test "a terminal's unfinished line waits while others act, and is gone after a restart" {
  scenarios.run(main, () => {
    expect send("a", "OPEN june ann\nOPEN july ann\n") == "OK 1\nOK 1\n"
    expect send("b", "FLOOR july\nOPEN august ann,b") == "OK 1 IDLE -\n"
    expect ask("a", "LIST") == "OK june,july"
    expect ask("b", "ob,cy") == "OK 1"
    expect send(
      "a",
      "MOVE august 1 ann bob Buy two busses today\nAMEND august 2 1 bob cy 2 2 a tram\n",
    ) == "OK 2 1\nOK 3 2\n"
    expect ask("a", "CORRECT august 3 1 ann 3 1 buses") == "ERR AMENDMENT_PENDING 2"
    expect ask("b", "VOTE august 3 2 bob ann,cy -")
      == `OK 4 FAILED 1 2 0 AT 2 STRIKE 2 "two busses" INSERT "a tram"`
    expect send("b", "CORRECT august 4 1 ann 3 1 buses\nADJOURN august 5")
      == "OK 5 Buy two buses today\n"

    if each(true, false) { kill() } else { send_sigterm() }
    start([])
    expect ask("c", "CORRECT august 4 1 ann 3 1 buses") == "ERR STALE 5"
    expect ask("c", "FLOOR august") == "OK 5 MAIN 1"
  })
}

test "when several meetings resume one motion at once, just one gets it (P7)" {
  scenarios.run(main, () => {
    var model = model_with_a_tabled_motion()
    send_to_both("setup", edit model, ["OPEN july ann,bob", "OPEN august ann,bob"])

    requests = [
      "RESUME june 1 may 1 ann bob ann,bob - -",
      "RESUME july 1 may 1 ann bob ann,bob - -",
      "RESUME august 1 may 1 ann bob ann,bob - -",
    ]
    replies = simulate(only: [], () => tasks.map(requests, request => ask(request, request)))

    winner = replies.find("OK 2 CARRIED 2 0 0 1,2") else panic("no meeting got it")
    expect replies.count(reply => reply == "ERR NOT_TABLED") == requests.size - 1
    expect model.reply(requests[winner]) == replies[winner]
    expect_state_of(model)
  })
}

// In the server and a new model, leaves an amended motion waiting in may, and june open and idle.
fn model_with_a_tabled_motion() -> Model {
  var model = Model {}
  send_to_both("setup", edit model, [
    "OPEN may ann,bob",
    "MOVE may 1 ann bob Buy två buses",
    "AMEND may 2 1 bob ann 2 1 tre",
    "TABLE may 3 1 ann bob ann,bob - -",
    "ADJOURN may 4",
    "OPEN june ann,bob",
  ])

  model
}

test "when several connections vote at once, one gets OK and the rest get STALE (P6)" {
  scenarios.run(main, () => {
    expect ask("clerk", "OPEN june ann,bob,cy") == "OK 1"
    expect ask("clerk", "MOVE june 1 ann bob Buy buses") == "OK 2 1"

    ayes = ["ann,bob", "bob,ann", "bob,cy", "cy,ann"]
    replies =
      simulate(only: [], () => tasks.map(ayes, list => ask(list, "VOTE june 2 1 {list} - -")))

    winner = replies.find("OK 3 CARRIED 2 0 0 Buy buses") else panic("no vote was accepted")
    expect replies.count(reply => reply == "ERR STALE 3") == ayes.size - 1
    expect ask("clerk", "ENTRY june 3") == "OK 3 VOTED 1 CARRIED {ayes[winner]} - - Buy buses"
    expect ask("clerk", "FLOOR june") == "OK 3 IDLE -"
  })
}

test "different changes sent at once take effect one at a time (R13)" {
  scenarios.run(main, () => {
    var model = Model {}
    send_to_both("clerk", edit model, [
      "OPEN june ann,bob",
      "MOVE june 1 ann bob Buy two buses",
      "AMEND june 2 1 bob ann 2 1 six",
    ])

    requests = [
      "VOTE june 3 2 ann,bob - -",
      "AMEND june 3 2 ann bob 1 1 ten",
      "CORRECT june 3 1 ann 1 0 Please",
      "WITHDRAW june 3 2 bob",
      "ADJOURN june 3",
      "OPEN july ann",
      "OPEN july bob",
    ]
    replies = simulate(only: [], () => tasks.map(requests, request => ask(request, request)))

    // One wins in each meeting, and the rest are refused as if they'd come after it.
    expect replies.count(reply => reply.starts_with("OK")) == 2
    for is_accepted in [true, false] {
      for i, reply in replies {
        if reply.starts_with("OK") == is_accepted { expect reply == model.reply(requests[i]) }
      }
    }

    expect_state_of(model)
  })
}

test "a refusal never tells of a change that isn't on disk yet" {
  scenarios.run(main, () => {
    expect ask("a", "OPEN june ann,bob") == "OK 1"
    set_disk_fault(:slow(2s))
    _ = tasks.all(
      () => ask("a", "MOVE june 1 ann bob Buy buses"),
      () => {
        wait(100ms)
        expect ask("b", "MOVE june 1 bob ann Sell buses") == "ERR STALE 2"
        expect ask("b", "FLOOR june") == "OK 2 MAIN 1"
      },
    )
  })
}

test "what a refusal or a query tells of survives a power failure straight afterward" {
  scenarios.run(main, () => {
    expect ask("a", "OPEN june ann,bob") == "OK 1"
    set_disk_fault(:slow(2s))
    expect write_bytes("a", "MOVE june 1 ann bob Buy buses\n", 100ms).bytes().is_empty()

    // The MOVE is still on its way to the disk.
    (request, reply, floor) = each(
      ("MOVE june 1 bob ann Sell buses", "ERR STALE 2", "OK 2 MAIN 1"),
      ("FLOOR june", "OK 1 IDLE -", "OK 1 IDLE -"),
      ("SHOW june 1", "ERR NO_ITEM", "OK 1 IDLE -"),
      ("ENTRY june 2", "ERR NO_ENTRY", "OK 1 IDLE -"),
    )
    expect ask("b", request) == reply

    power_loss()
    set_disk_fault(:ok)
    start([])
    expect ask("c", "FLOOR june") == floor
  })
}

test "requests sent together are answered in order, and a refusal leaves the connection open" {
  scenarios.run(main, () => {
    expect send("a", "HELLO\nOPEN a x\r\n\r\nOPEN b x\r\r\nOPEN a x\nOPEN b")
      == "ERR UNKNOWN_COMMAND\nOK 1\nERR MISSING\nERR MALFORMED\nERR EXISTS\n"
    expect send("a", " x\n") == "OK 1\n"
  })
}

test "a line holds 8,192 bytes, counting its ending" {
  scenarios.run(main, () => {
    expect send("a", "x".repeat(8_191) + "\n") == "ERR UNKNOWN_COMMAND\n"
    expect send("a", "x".repeat(8_192) + "\n") == "ERR LINE_TOO_LONG\n"
    expect send("a", "x".repeat(8_190) + "\r\n") == "ERR UNKNOWN_COMMAND\n"
    expect send("a", "x".repeat(8_191) + "\r\n") == "ERR LINE_TOO_LONG\n"

    expect send("a", "x".repeat(30_000)) == ""
    expect send("a", "OPEN a x\nOPEN a x\n") == "ERR LINE_TOO_LONG\nOK 1\n"
  })
}

test "a last line with no LF is discarded" {
  scenarios.run(main, () => {
    expect send("a", "OPEN june ann") == ""
    close("a")
    expect ask("b", "OPEN june ann") == "OK 1"
  })
}

test "replies don't depend on where the stream of requests is cut" (seed: u64) {
  scenarios.run(main, () => {
    var rng = random.new(seed), model = Model {}, stream = List<u8>(), expected = ""
    var cuts = List<Int>()
    for _ in 0..12 {
      ending = if rng.below(2) == 0 { "\n" } else { "\r\n" }
      is_near_limit = rng.below(4) == 0
      line = if is_near_limit {
        "é".repeat(4_094) + "x".repeat(rng.below(7))
      } else {
        traffic.next_request(edit rng, model)
      }

      reply = if line.size + ending.size > 8_192 { "ERR LINE_TOO_LONG" } else { model.reply(line) }
      expected.add("{reply}\n")
      stream.extend("{line}{ending}")

      // One cut is anywhere so far, and the other is near this line's ending.
      cuts.extend([rng.below(stream.size), max(stream.size - rng.below(6), 0)])
    }

    var received = "", sent = 0
    for cut in cuts.sorted() + [stream.size] {
      received.add(write_bytes("a", stream[sent..cut], 1s).bytes().utf8_lossy())
      sent = cut
    }

    expect received == expected
  })
}

test "the server agrees with the model through kills and power failures (P4, P5)" (seed: u64) {
  scenarios.run(main, () => {
    var rng = random.new(seed), model = Model {}
    for run in 0..3 {
      for _ in 0..20 {
        request = traffic.next_request(edit rng, model)
        send_to_both("run-{run}", edit model, [request])
      }

      if rng.below(2) == 0 { kill() } else { power_loss() }
      start([])
    }

    expect_state_of(model)
  })
}

// Asks for all that the server knows of the model's meetings, and expects what the model says.
fn expect_state_of(take model: Model) {
  queries = all_queries(model)
  replies = queries.map(query => model.reply(query))
  expect ask("reader", queries.join("\n")).lines() == replies.map(reply => reply[..])
}

fn all_queries(model: Model) -> List<Text> {
  var queries: List<Text> = ["LIST"]
  for name, meeting in model.meetings {
    queries.extend(["FLOOR {name}", "WAITING {name}"])
    for number in 1..=meeting.entries.size + 1 { queries.push("ENTRY {name} {number}") }
    for id in 1..=meeting.item_count + 1 { queries.push("SHOW {name} {id}") }
  }

  queries
}

test "a batch that's closed unread is carried out up to some point, and no further (R20)" (
  seed: u64,
) {
  scenarios.run(main, () => {
    var rng = random.new(seed), model = Model {}, stream = List<u8>()
    var stages: List<Model> = [model]
    for _ in 0..20 {
      request = traffic.next_request(edit rng, model)
      _ = model.reply(request)
      stream.extend("{request}\n")
      stages.push(model)
    }

    // The caller leaves while the disk is busy with any one of the changes.
    set_disk_fault(:slow(100ms), optional: true)
    _ = write_bytes("script", stream, 0s)
    wait(50ms * rng.below(20))
    close("script")
    wait(10s)

    queries = all_queries(model)
    replies = ask("reader", queries.join("\n"))
    expect stages.any(stage => {
      var reached = copy stage
      queries.map(query => reached.reply(query)).join("\n") == replies
    })
  })
}

// This runs many times, each with a different fault inside `simulate`: a kill, a power failure, a
// full disk or a failed sync, at each write and sync in turn.
test "whatever fails, a change is whole or absent, and one that got OK is kept (P5)" {
  scenarios.run(main, () => {
    var model = Model {}
    send_to_both("setup", edit model, [
      "OPEN june ann,bob",
      "MOVE june 1 ann bob Buy två buses",
      "AMEND june 2 1 bob ann 2 1 tre",
    ])

    (change, probe) = each(
      ("VOTE june 3 2 bob,ann - -", "ENTRY june 4"),
      ("CORRECT june 3 1 ann 1 0 Please", "ENTRY june 4"),
      ("TABLE june 3 1 ann bob bob,ann - -", "ENTRY june 4"),
      ("ADJOURN june 3", "ENTRY june 4"),
      ("OPEN july cy", "ENTRY july 1"),
    )
    reply = simulate(() => ask("writer", change))

    if ask("prober", probe) == model.reply(probe) {
      expect reply == ""
    } else {
      expected = model.reply(change)
      expect reply == expected or reply == ""
    }

    // Whichever it was, it stays so after another change and a power failure.
    send_to_both("prober", edit model, ["OPEN august di"])
    power_loss()
    start([])
    expect_state_of(model)
  })
}

test "whatever fails during RESUME, the motion is in just one place (P7)" {
  scenarios.run(main, () => {
    var model = model_with_a_tabled_motion()
    resume = "RESUME june 1 may 1 ann bob ann,bob - -"
    reply = simulate(() => ask("writer", resume))

    if ask("prober", "FLOOR june") == "OK 1 IDLE -" {
      expect reply == ""
    } else {
      expected = model.reply(resume)
      expect reply == expected or reply == ""
    }

    // Another meeting gets it exactly if june didn't.
    send_to_both("prober", edit model, [
      "OPEN july ann,bob",
      "RESUME july 1 may 1 ann bob ann,bob - -",
    ])

    power_loss()
    start([])
    expect_state_of(model)
  })
}

test "a change that can't be saved gets no reply, and can be sent again" {
  scenarios.run(main, () => {
    expect ask("a", "OPEN june ann,bob") == "OK 1"
    set_disk_fault(:full)
    reply = write_bytes("a", "MOVE june 1 ann bob Buy buses\n", 10s)
    expect reply.bytes().is_empty() and reply.is_closed()
    expect ask("b", "FLOOR june") == "OK 1 IDLE -"

    set_disk_fault(:ok)
    expect ask("b", "MOVE june 1 ann bob Buy buses") == "OK 2 1"
  })
}

test "a shutdown answers a change that has begun" {
  scenarios.run(main, () => {
    expect ask("a", "LIST") == "OK -"
    set_disk_fault(:slow(500ms))
    (reply, _) = tasks.all(
      () => ask("a", "OPEN june ann"),
      () => {
        wait(100ms)
        send_sigterm()
      },
    )
    expect reply == "OK 1"
  })
}

test "a shutdown doesn't wait long for terminals that have paused" {
  scenarios.run(main, () => {
    expect ask("silent", "OPEN june ann,bob") == "OK 1"
    expect send("typing", "MOVE june 1 ann bob {"x".repeat(4_000)}\nADJOURN june 2") == "OK 2 1\n"
    _ = write_bytes("not-reading", "SHOW june 1\n".repeat(50), 0s)
    wait(1s)

    (before, began) = (scenarios.checkpoint(), Clock.monotonic())
    send_sigterm()
    expect before.exit_codes() == [0]
    expect Clock.monotonic() - began < 5s

    start([])
    expect ask("a", "FLOOR june") == "OK 2 MAIN 1"
  })
}

test "a terminal may stay silent through a long debate, or over a weekend" {
  scenarios.run(main, () => {
    expect ask("a", "OPEN june ann") == "OK 1"
    if each(true, false) { wait(8h) } else { wait(72h, jumps: 2) }
    expect ask("a", "FLOOR june") == "OK 1 IDLE -"
  })
}

test "a clerk may stop typing in the middle of a line" {
  scenarios.run(main, () => {
    expect send("a", "OPEN june ann,bob\nMOVE june 1 ann bob Buy") == "OK 1\n"
    wait(2m)
    expect send("a", " buses\n") == "OK 2 1\n"
  })
}

test "replies wait for a terminal that has stopped reading" {
  scenarios.run(main, () => {
    word = "x".repeat(4_000)
    expect send("a", "OPEN june ann,bob\nMOVE june 1 ann bob {word}\n") == "OK 1\nOK 2 1\n"
    early = write_bytes("a", "SHOW june 1\n".repeat(50) + "ADJOURN june 2\n", 0s).bytes()
    wait(5m)
    replies = early.utf8_lossy() + send("a", "")
    expect replies.count("\n") == 51
    expect replies == "OK 1 PENDING {word}\n".repeat(50) + "OK 3\n"
  })
}

test "replies don't depend on where a terminal pauses, or for how long" (seed: u64) {
  scenarios.run(main, () => {
    var rng = random.new(seed), model = Model {}
    send_to_both("setup", edit model, [
      "OPEN june ann,bob",
      "MOVE june 1 ann bob {"x".repeat(4_000)}",
    ])

    // The replies to 40 SHOWs are more than the network holds, so the server has to wait.
    batches: List<List<Text>> = [
      List.filled(40, "SHOW june 1"),
      ["x".repeat(30_000)],
      [traffic.next_request(edit rng, model)],
    ]
    for lines in batches {
      var stream = List<u8>(), expected = ""
      for line in lines {
        stream.extend("{line}\n")
        reply = if line.size >= 8_192 { "ERR LINE_TOO_LONG" } else { model.reply(line) }
        expected.add("{reply}\n")
      }

      // Before each part, the terminal neither sends nor reads, for up to a year.
      cut = rng.below(stream.size)
      wait(1h * rng.below(365 * 24), jumps: 2)
      early = write_bytes("a", stream[..cut], 0s).bytes()
      wait(1h * rng.below(365 * 24), jumps: 2)
      expect early + write_bytes("a", stream[cut..], 10s).bytes() == expected.bytes
    }
  })
}

test "a web page's request is dropped, along with any commands in its body" {
  scenarios.run(main, () => {
    expect send("browser", "POST / HTTP/1.1\r\nHost: a\r\n\r\nOPEN june ann\n") == ""
    expect ask("a", "LIST") == "OK -"
  })
}

test "only a connection's first line can be taken for a web page's" {
  scenarios.run(main, () => {
    expect ask("a", "FLOOR june HTTP/1.1") == ""
    expect ask("b", "LIST\nFLOOR june HTTP/1.1\nLIST") == "OK -\nERR MALFORMED\nOK -"
  })
}

test "a valid first request isn't taken for a web page's, whatever its last word" {
  scenarios.run(main, () => {
    expect ask("a", "OPEN june ann,bob") == "OK 1"
    expect send("b", "MOVE june 1 ann bob Use HTTP/1.1\r\n") == "OK 2 1\n"
    expect send("c", "AMEND june 2 1 ann bob 2 1 / HTTP/1.0\r\n") == "OK 3 2\n"
    expect ask("d", "TABLE june 3 1 ann bob ann,bob - -") == "OK 4 CARRIED 2 0 0 1,2"
    expect ask("e", "WAITING june") == "OK 1"
    expect ask("f", "RESUME june 4 june 1 ann bob ann,bob - -") == "OK 5 CARRIED 2 0 0 3,4"
    expect send("g", "CORRECT june 5 3 ann 1 1 HTTP/1.1\r\n") == "OK 6 HTTP/1.1 HTTP/1.1\n"
  })
}

test "the server doesn't start unless DATA names a folder" {
  scenarios.run(main, autostart: false, () => {
    server = scenarios.start_command(each("PORT=8090", "PORT=8090 DATA="))
    expect server.wait_for_exit(10s) == 2
    expect server.stderr().contains("DATA")
  })
}
