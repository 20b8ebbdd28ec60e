// Which terminals keep their places when the server is full.
import tasks
import ./harness { Limits, Terminal, connect_terminals, start_server, stop_server }

fn main() { pause_in_a_first_request() }

fn pause_in_a_first_request() {
  server = start_server(Limits { open_files: 1_024 })
  var first = connect_and_send("OPEN june ann,b")
  var others = connect_terminals(447)
  _ = tasks.sleep(7s)
  if not connect_terminals(1).is_empty() { panic("the newcomer should be closed") }

  first.expect_replies([("ob", "OK 1")])
  for edit other in others { other.expect_replies([("LIST", "OK june")]) }
  stop_server(server)
}

fn connect_and_send(bytes: [u8]) -> Terminal {
  var terminal = Terminal()
  terminal.connection.send(bytes)
  terminal.connection.flush()
  terminal
}
