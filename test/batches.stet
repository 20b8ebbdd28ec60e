// What becomes of a batch when its caller closes all or half of a real socket (R20).
import net
import ./harness {
  Exchange, Terminal, expect_replies, full_meeting, send, start_server, stop_server,
}

fn main() {
  for count in [1, 50, 1_000] { close_without_reading("of-{count}", count) }

  server = start_server()
  close_sending_side(List.filled_by(50, i => ("OPEN half-{i} ann", "OK 1")))
  close_sending_side(full_meeting("large-a") + full_meeting("large-b"))
  stop_server(server)
}

// Finds where the batch stopped as README.md says to, and finishes it from there.
fn close_without_reading(prefix: Str, count: Int) {
  var batch = List<Exchange>(), entries = List<Exchange>()
  for i in 0..count {
    name: Text = "{prefix}-{i}"
    batch.extend([("OPEN {name} ann,bob", "OK 1"), ("MOVE {name} 1 ann bob Buy buses", "OK 2 1")])
    entries.push(("ENTRY {name} 1", "OK 1 OPENED ann,bob"))
    entries.push(("ENTRY {name} 2", "OK 2 MOVED 1 ann bob Buy buses"))
  }

  server = start_server()
  var terminal = Terminal()
  terminal.send_ahead(batch)
  net.Net.close(terminal.socket)
  _ = send(["LIST"])
  stop_server(server)  // From here on, the batch can get no further.

  restarted = start_server()
  replies = send(entries.map(entry => entry.0))
  done = replies.find_where(reply => reply.starts_with("ERR")) else replies.size
  if replies[done..].any(reply => reply.starts_with("OK")) { panic("a request was skipped") }
  expect_replies(batch[done..])
  expect_replies(entries)
  stop_server(restarted)
}

fn close_sending_side(batch: [Exchange]) {
  var terminal = Terminal()
  terminal.send_ahead(batch)
  terminal.send_bytes("OPEN unfinished ann")
  net.Net.shutdown(terminal.socket)

  terminal.read_expected(batch)
  _ = terminal.read_reply() catch :closed {
    expect_replies([("FLOOR unfinished", "ERR NO_MEETING")])
    return
  }

  panic("a line with no LF was answered")
}
