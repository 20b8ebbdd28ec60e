// How a connection's bytes are read as requests.
import random
import server/scenarios { close, kill, send_sigterm, set_disk_fault, start, wait, write_bytes }
import ../main { all_queries, ask, run_scene, send }
import ../model { Model }
import ../traffic

with scenarios

test "requests sent together are answered in order, and a refusal leaves the connection open" {
  run_scene(() => {
    expect send("a", "HELLO\nOPEN a x\r\n\r\nOPEN b x\r\r\nOPEN a x\nOPEN b")
      == "ERR UNKNOWN_COMMAND\nOK 1\nERR MISSING\nERR MALFORMED\nERR EXISTS\n"
    expect send("a", " x\n") == "OK 1\n"
  })
}

test "a line holds 8,192 bytes, counting its ending" {
  run_scene(() => {
    expect send("a", "x".repeat(8_191) + "\n") == "ERR UNKNOWN_COMMAND\n"
    expect send("a", "x".repeat(8_192) + "\n") == "ERR LINE_TOO_LONG\n"
    expect send("a", "x".repeat(8_190) + "\r\n") == "ERR UNKNOWN_COMMAND\n"
    expect send("a", "x".repeat(8_191) + "\r\n") == "ERR LINE_TOO_LONG\n"

    expect send("a", "x".repeat(30_000)) == ""
    expect send("a", "OPEN a x\nOPEN a x\n") == "ERR LINE_TOO_LONG\nOK 1\n"
  })
}

test "a last line with no LF is discarded" {
  run_scene(() => {
    expect send("a", "OPEN june ann") == ""
    close("a")
    expect ask("b", "OPEN june ann") == "OK 1"
  })
}

test "a terminal's unfinished line waits while others act, and is gone after a restart" {
  run_scene(() => {
    expect send("a", "OPEN june ann\nOPEN july ann\n") == "OK 1\nOK 1\n"
    expect send("b", "FLOOR july\nOPEN august ann,b") == "OK 1 IDLE -\n"
    expect ask("a", "LIST") == "OK june,july"
    expect ask("b", "ob,cy") == "OK 1"
    expect send(
      "a",
      "MOVE august 1 ann bob Buy two busses today\nAMEND august 2 1 bob cy 2 2 a tram\n",
    ) == "OK 2 1\nOK 3 2\n"
    expect ask("a", "CORRECT august 3 1 ann 3 1 buses") == "ERR AMENDMENT_PENDING 2"
    expect ask("b", "VOTE august 3 2 bob ann,cy -")
      == `OK 4 FAILED 1 2 0 AT 2 STRIKE 2 "two busses" INSERT "a tram"`
    expect send("b", "CORRECT august 4 1 ann 3 1 buses\nADJOURN august 5")
      == "OK 5 Buy two buses today\n"

    if each(true, false) { kill() } else { send_sigterm() }
    start([])
    expect ask("c", "CORRECT august 4 1 ann 3 1 buses") == "ERR STALE 5"
    expect ask("c", "FLOOR august") == "OK 5 MAIN 1"
  })
}

test "replies don't depend on where the stream of requests is cut" (seed: u64) {
  run_scene(() => {
    var rng = random.new(seed), model = Model {}, stream = List<u8>(), expected = ""
    var cuts = List<Int>()
    for _ in 0..12 {
      ending = if rng.below(2) == 0 { "\n" } else { "\r\n" }
      is_near_limit = rng.below(4) == 0
      line = if is_near_limit {
        "é".repeat(4_094) + "x".repeat(rng.below(7))
      } else {
        traffic.next_request(edit rng, model)
      }

      reply = if line.size + ending.size > 8_192 { "ERR LINE_TOO_LONG" } else { model.reply(line) }
      expected.add("{reply}\n")
      stream.extend("{line}{ending}")

      // One cut is anywhere so far, and the other is near this line's ending.
      cuts.extend([rng.below(stream.size), max(stream.size - rng.below(6), 0)])
    }

    var received = "", sent = 0
    for cut in cuts.sorted() + [stream.size] {
      received.add(write_bytes("a", stream[sent..cut], 1s).bytes().utf8_lossy())
      sent = cut
    }

    expect received == expected
  })
}

test "a batch that's closed unread is carried out up to some point, and no further (R20)" (
  seed: u64,
) {
  run_scene(() => {
    var rng = random.new(seed), model = Model {}, stream = List<u8>()
    var stages: List<Model> = [model]
    for _ in 0..20 {
      request = traffic.next_request(edit rng, model)
      _ = model.reply(request)
      stream.extend("{request}\n")
      stages.push(model)
    }

    // The caller leaves while the disk is busy with any one of the changes.
    set_disk_fault(:slow(100ms), optional: true)
    _ = write_bytes("script", stream, 0s)
    wait(50ms * rng.below(20))
    close("script")
    wait(10s)

    queries = all_queries(model)
    replies = ask("reader", queries.join("\n"))
    expect stages.any(stage => {
      var reached = copy stage
      queries.map(query => reached.reply(query)).join("\n") == replies
    })
  })
}

test "a web page's request is dropped, along with any commands in its body" {
  run_scene(() => {
    expect send("browser", "POST / HTTP/1.1\r\nHost: a\r\n\r\nOPEN june ann\n") == ""
    expect ask("a", "LIST") == "OK -"
  })
}

test "only a connection's first line can be taken for a web page's" {
  run_scene(() => {
    expect ask("a", "FLOOR june HTTP/1.1") == ""
    expect ask("b", "LIST\nFLOOR june HTTP/1.1\nLIST") == "OK -\nERR MALFORMED\nOK -"
  })
}

test "a valid first request isn't taken for a web page's, whatever its last word" {
  run_scene(() => {
    expect ask("a", "OPEN june ann,bob") == "OK 1"
    expect send("b", "MOVE june 1 ann bob Use HTTP/1.1\r\n") == "OK 2 1\n"
    expect send("c", "AMEND june 2 1 ann bob 2 1 / HTTP/1.0\r\n") == "OK 3 2\n"
    expect ask("d", "TABLE june 3 1 ann bob ann,bob - -") == "OK 4 CARRIED 2 0 0 1,2"
    expect ask("e", "WAITING june") == "OK 1"
    expect ask("f", "RESUME june 4 june 1 ann bob ann,bob - -") == "OK 5 CARRIED 2 0 0 3,4"
    expect send("g", "CORRECT june 5 3 ann 1 1 HTTP/1.1\r\n") == "OK 6 HTTP/1.1 HTTP/1.1\n"
  })
}
