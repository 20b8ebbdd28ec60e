// Callers that send a whole batch before they read any reply, to a server that's short of memory.
import tasks
import ./harness {
  Exchange, Limits, Terminal, expect_reply, full_meeting, start_server, stop_server,
}

fn main() {
  server = start_server(Limits { memory_mib: 256 })
  send_together(List.filled_by(10, i => full_meeting("a{i}") + full_meeting("b{i}")))
  stop_server(server)
}

fn send_together(batches: [List<Exchange>]) {
  _ = tasks.map(batches, batch => {
    var terminal = Terminal()
    terminal.send_ahead(batch)
    for exchange in batch { expect_reply(exchange, terminal.read_reply()) }
  })
}
