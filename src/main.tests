// These tests run the real main on a simulated network, disk and clock.
import server/scenarios { close, power_loss, start, write_bytes }

with scenarios

// Sends bytes on the named connection, which stays open, and returns what comes back.
fn send(connection: Str, bytes: [u8]) -> Text {
  write_bytes(connection, bytes, 10s).bytes().utf8_lossy()
}

// Sends one request, and returns its reply without the LF. That's empty if there was no reply.
fn ask(connection: Str, request: Str) -> Text { send(connection, "{request}\n").trim_suffix("\n") }

test "a meeting is shared by all connections, and survives a power failure" {
  scenarios.run(main, () => {
    expect ask("a", "OPEN june ann,bob") == "OK 1"
    expect ask("b", "OPEN june cy") == "ERR EXISTS"

    power_loss()
    start([])
    expect ask("c", "OPEN june cy") == "ERR EXISTS"
    expect ask("c", "LIST") == "OK june"
    expect ask("c", "ENTRY june 1") == "OK 1 OPENED ann,bob"
  })
}

test "requests sent together are answered in order, and a refusal leaves the connection open" {
  scenarios.run(main, () => {
    expect send("a", "HELLO\nOPEN a x\r\n\r\nOPEN b x\r\r\nOPEN a x\nOPEN b")
      == "ERR UNKNOWN_COMMAND\nOK 1\nERR MISSING\nERR MALFORMED\nERR EXISTS\n"
    expect send("a", " x\n") == "OK 1\n"
  })
}

test "a line holds 8,192 bytes, counting its ending" {
  scenarios.run(main, () => {
    expect send("a", "x".repeat(8_191) + "\n") == "ERR UNKNOWN_COMMAND\n"
    expect send("a", "x".repeat(8_192) + "\n") == "ERR LINE_TOO_LONG\n"
    expect send("a", "x".repeat(8_190) + "\r\n") == "ERR UNKNOWN_COMMAND\n"
    expect send("a", "x".repeat(8_191) + "\r\n") == "ERR LINE_TOO_LONG\n"

    expect send("a", "x".repeat(30_000)) == ""
    expect send("a", "OPEN a x\nOPEN a x\n") == "ERR LINE_TOO_LONG\nOK 1\n"
  })
}

test "a last line with no LF is discarded" {
  scenarios.run(main, () => {
    expect send("a", "OPEN june ann") == ""
    close("a")
    expect ask("b", "OPEN june ann") == "OK 1"
  })
}
