// Starting the server, and shutting it down.
import tasks
import server/scenarios { send_sigterm, set_disk_fault, start, wait, write_bytes }
import ../main { ask, run_scene, send }

with scenarios

test "the server doesn't start unless DATA names a folder" {
  run_scene(autostart: false, () => {
    server = scenarios.start_command(each("PORT=8090", "PORT=8090 DATA="))
    expect server.wait_for_exit(10s) == 2
    expect server.stderr().contains("DATA")
  })
}

test "a shutdown answers a change that has begun" {
  run_scene(() => {
    expect ask("a", "LIST") == "OK -"
    set_disk_fault(:slow(500ms))
    (reply, _) = tasks.all(
      () => ask("a", "OPEN june ann"),
      () => {
        wait(100ms)
        send_sigterm()
      },
    )
    expect reply == "OK 1"
  })
}

test "a shutdown doesn't wait long for terminals that have paused" {
  run_scene(() => {
    expect ask("silent", "OPEN june ann,bob") == "OK 1"
    expect send("typing", "MOVE june 1 ann bob {"x".repeat(4_000)}\nADJOURN june 2") == "OK 2 1\n"
    _ = write_bytes("not-reading", "SHOW june 1\n".repeat(50), 0s)
    wait(1s)

    (before, began) = (scenarios.checkpoint(), Clock.monotonic())
    send_sigterm()
    expect before.exit_codes() == [0]
    expect Clock.monotonic() - began < 5s

    start([])
    expect ask("a", "FLOOR june") == "OK 2 MAIN 1"
  })
}
