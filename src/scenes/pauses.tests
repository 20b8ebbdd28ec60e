// Terminals that stop sending or reading for a while.
import random
import server/scenarios { wait, write_bytes }
import ../main { ask, run_scene, send, send_to_both }
import ../model { Model }
import ../traffic

with scenarios

test "a terminal may stay silent through a long debate, or over a weekend" {
  run_scene(() => {
    expect ask("a", "OPEN june ann") == "OK 1"
    if each(true, false) { wait(8h) } else { wait(72h, jumps: 2) }
    expect ask("a", "FLOOR june") == "OK 1 IDLE -"
  })
}

test "a clerk may stop typing in the middle of a line" {
  run_scene(() => {
    expect send("a", "OPEN june ann,bob\nMOVE june 1 ann bob Buy") == "OK 1\n"
    wait(2m)
    expect send("a", " buses\n") == "OK 2 1\n"
  })
}

test "replies wait for a terminal that has stopped reading" {
  run_scene(() => {
    word = "x".repeat(4_000)
    expect send("a", "OPEN june ann,bob\nMOVE june 1 ann bob {word}\n") == "OK 1\nOK 2 1\n"
    early = write_bytes("a", "SHOW june 1\n".repeat(50) + "ADJOURN june 2\n", 0s).bytes()
    wait(5m)
    replies = early.utf8_lossy() + send("a", "")
    expect replies.count("\n") == 51
    expect replies == "OK 1 PENDING {word}\n".repeat(50) + "OK 3\n"
  })
}

test "replies don't depend on where a terminal pauses, or for how long" (seed: u64) {
  run_scene(() => {
    var rng = random.new(seed), model = Model {}
    send_to_both("setup", edit model, [
      "OPEN june ann,bob",
      "MOVE june 1 ann bob {"x".repeat(4_000)}",
    ])

    // The replies to 40 SHOWs are more than the network holds, so the server has to wait.
    batches: List<List<Text>> = [
      List.filled(40, "SHOW june 1"),
      ["x".repeat(30_000)],
      [traffic.next_request(edit rng, model)],
    ]
    for lines in batches {
      var stream = List<u8>(), expected = ""
      for line in lines {
        stream.extend("{line}\n")
        reply = if line.size >= 8_192 { "ERR LINE_TOO_LONG" } else { model.reply(line) }
        expected.add("{reply}\n")
      }

      // Before each part, the terminal neither sends nor reads, for up to a year.
      cut = rng.below(stream.size)
      wait(1h * rng.below(365 * 24), jumps: 2)
      early = write_bytes("a", stream[..cut], 0s).bytes()
      wait(1h * rng.below(365 * 24), jumps: 2)
      expect early + write_bytes("a", stream[cut..], 10s).bytes() == expected.bytes
    }
  })
}
