// Kills, power failures, and a disk that's slow or fails.
import random
import tasks
import server/scenarios { kill, power_loss, set_disk_fault, start, wait, write_bytes }
import ../main { ask, expect_state_of, model_with_a_tabled_motion, run_scene, send_to_both }
import ../model { Model }
import ../traffic

with scenarios

test "the server agrees with the model through kills and power failures (P4, P5)" (seed: u64) {
  run_scene(() => {
    var rng = random.new(seed), model = Model {}
    for run in 0..3 {
      for _ in 0..20 {
        request = traffic.next_request(edit rng, model)
        send_to_both("run-{run}", edit model, [request])
      }

      if rng.below(2) == 0 { kill() } else { power_loss() }
      start([])
    }

    expect_state_of(model)
  })
}

// This runs many times, each with a different fault inside `simulate`: a kill, a power failure, a
// full disk or a failed sync, at each write and sync in turn.
test "whatever fails, a change is whole or absent, and one that got OK is kept (P5)" {
  run_scene(() => {
    var model = Model {}
    send_to_both("setup", edit model, [
      "OPEN june ann,bob",
      "MOVE june 1 ann bob Buy två buses",
      "AMEND june 2 1 bob ann 2 1 tre",
    ])

    (change, probe) = each(
      ("VOTE june 3 2 bob,ann - -", "ENTRY june 4"),
      ("CORRECT june 3 1 ann 1 0 Please", "ENTRY june 4"),
      ("TABLE june 3 1 ann bob bob,ann - -", "ENTRY june 4"),
      ("ADJOURN june 3", "ENTRY june 4"),
      ("OPEN july cy", "ENTRY july 1"),
    )
    reply = simulate(() => ask("writer", change))

    if ask("prober", probe) == model.reply(probe) {
      expect reply == ""
    } else {
      expected = model.reply(change)
      expect reply == expected or reply == ""
    }

    // Whichever it was, it stays so after another change and a power failure.
    send_to_both("prober", edit model, ["OPEN august di"])
    power_loss()
    start([])
    expect_state_of(model)
  })
}

test "whatever fails during RESUME, the motion is in just one place (P7)" {
  run_scene(() => {
    var model = model_with_a_tabled_motion()
    resume = "RESUME june 1 may 1 ann bob ann,bob - -"
    reply = simulate(() => ask("writer", resume))

    if ask("prober", "FLOOR june") == "OK 1 IDLE -" {
      expect reply == ""
    } else {
      expected = model.reply(resume)
      expect reply == expected or reply == ""
    }

    // Another meeting gets it exactly if june didn't.
    send_to_both("prober", edit model, [
      "OPEN july ann,bob",
      "RESUME july 1 may 1 ann bob ann,bob - -",
    ])

    power_loss()
    start([])
    expect_state_of(model)
  })
}

test "a change that can't be saved gets no reply, and can be sent again" {
  run_scene(() => {
    expect ask("a", "OPEN june ann,bob") == "OK 1"
    set_disk_fault(:full)
    reply = write_bytes("a", "MOVE june 1 ann bob Buy buses\n", 10s)
    expect reply.bytes().is_empty() and reply.is_closed()
    expect ask("b", "FLOOR june") == "OK 1 IDLE -"

    set_disk_fault(:ok)
    expect ask("b", "MOVE june 1 ann bob Buy buses") == "OK 2 1"
  })
}

test "a refusal never tells of a change that isn't on disk yet" {
  run_scene(() => {
    expect ask("a", "OPEN june ann,bob") == "OK 1"
    set_disk_fault(:slow(2s))
    _ = tasks.all(
      () => ask("a", "MOVE june 1 ann bob Buy buses"),
      () => {
        wait(100ms)
        expect ask("b", "MOVE june 1 bob ann Sell buses") == "ERR STALE 2"
        expect ask("b", "FLOOR june") == "OK 2 MAIN 1"
      },
    )
  })
}

test "what a refusal or a query tells of survives a power failure straight afterward" {
  run_scene(() => {
    expect ask("a", "OPEN june ann,bob") == "OK 1"
    set_disk_fault(:slow(2s))
    expect write_bytes("a", "MOVE june 1 ann bob Buy buses\n", 100ms).bytes().is_empty()

    // The MOVE is still on its way to the disk.
    (request, reply, floor) = each(
      ("MOVE june 1 bob ann Sell buses", "ERR STALE 2", "OK 2 MAIN 1"),
      ("FLOOR june", "OK 1 IDLE -", "OK 1 IDLE -"),
      ("SHOW june 1", "ERR NO_ITEM", "OK 1 IDLE -"),
      ("ENTRY june 2", "ERR NO_ENTRY", "OK 1 IDLE -"),
    )
    expect ask("b", request) == reply

    power_loss()
    set_disk_fault(:ok)
    start([])
    expect ask("c", "FLOOR june") == floor
  })
}
