// Changes that are sent at the same moment.
import tasks
import server/scenarios
import ../main { ask, expect_state_of, model_with_a_tabled_motion, run_scene, send_to_both }
import ../model { Model }

with scenarios

test "when several connections vote at once, one gets OK and the rest get STALE (P6)" {
  run_scene(() => {
    expect ask("clerk", "OPEN june ann,bob,cy") == "OK 1"
    expect ask("clerk", "MOVE june 1 ann bob Buy buses") == "OK 2 1"

    ayes = ["ann,bob", "bob,ann", "bob,cy", "cy,ann"]
    replies =
      simulate(only: [], () => tasks.map(ayes, list => ask(list, "VOTE june 2 1 {list} - -")))

    winner = replies.find("OK 3 CARRIED 2 0 0 Buy buses") else panic("no vote was accepted")
    expect replies.count(reply => reply == "ERR STALE 3") == ayes.size - 1
    expect ask("clerk", "ENTRY june 3") == "OK 3 VOTED 1 CARRIED {ayes[winner]} - - Buy buses"
    expect ask("clerk", "FLOOR june") == "OK 3 IDLE -"
  })
}

test "when several meetings resume one motion at once, just one gets it (P7)" {
  run_scene(() => {
    var model = model_with_a_tabled_motion()
    send_to_both("setup", edit model, ["OPEN july ann,bob", "OPEN august ann,bob"])

    requests = [
      "RESUME june 1 may 1 ann bob ann,bob - -",
      "RESUME july 1 may 1 ann bob ann,bob - -",
      "RESUME august 1 may 1 ann bob ann,bob - -",
    ]
    replies = simulate(only: [], () => tasks.map(requests, request => ask(request, request)))

    winner = replies.find("OK 2 CARRIED 2 0 0 1,2") else panic("no meeting got it")
    expect replies.count(reply => reply == "ERR NOT_TABLED") == requests.size - 1
    expect model.reply(requests[winner]) == replies[winner]
    expect_state_of(model)
  })
}

test "different changes sent at once take effect one at a time (R13)" {
  run_scene(() => {
    var model = Model {}
    send_to_both("clerk", edit model, [
      "OPEN june ann,bob",
      "MOVE june 1 ann bob Buy two buses",
      "AMEND june 2 1 bob ann 2 1 six",
    ])

    requests = [
      "VOTE june 3 2 ann,bob - -",
      "AMEND june 3 2 ann bob 1 1 ten",
      "CORRECT june 3 1 ann 1 0 Please",
      "WITHDRAW june 3 2 bob",
      "ADJOURN june 3",
      "OPEN july ann",
      "OPEN july bob",
    ]
    replies = simulate(only: [], () => tasks.map(requests, request => ask(request, request)))

    // One wins in each meeting, and the rest are refused as if they'd come after it.
    expect replies.count(reply => reply.starts_with("OK")) == 2
    for is_accepted in [true, false] {
      for i, reply in replies {
        if reply.starts_with("OK") == is_accepted { expect reply == model.reply(requests[i]) }
      }
    }

    expect_state_of(model)
  })
}
