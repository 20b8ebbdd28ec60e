// Which terminals keep their places when the server is full.
import tasks
import ./harness { Exchange, Limits, Terminal, connect_terminals, start_server, stop_server }

const open_files = 1_024

// The listener gives a new terminal 5 s before a newcomer may take its place, except in a flood.
// A shorter pause would pass even if the server didn't protect terminals that have sent something.
const long_pause = 7s

fn main() {
  pause_anywhere()
  pause_in_a_first_request()
}

fn pause_in_a_first_request() {
  server = start_server(Limits { open_files })
  var first = connect_and_send("OPEN june ann,b")
  var others = connect_terminals(open_files)
  _ = tasks.sleep(long_pause)
  if not connect_terminals(1).is_empty() { panic("the newcomer should be closed") }

  first.expect_replies([("ob", "OK 1")])
  for edit other in others { other.expect_replies([("LIST", "OK june")]) }
  stop_server(server)
}

// Whatever a terminal has sent, it outlasts floods of newcomers. Just the silent ones give way.
fn pause_anywhere() {
  server = start_server(Limits { open_files })
  exchanges: List<Exchange> = [
    ("LIST\r", "OK -"),
    ("\r", "ERR MISSING"),
    ("é", "ERR UNKNOWN_COMMAND"),
    ("MOVE june 1 ann bob {"x".repeat(4_000)}", "ERR NO_MEETING"),
    ("x".repeat(30_000), "ERR LINE_TOO_LONG"),
  ]
  var paused = List<Paused>()
  for exchange in exchanges {
    request = exchange.0.bytes
    for cut in [1, 1 + Random.below(request.size), request.size] {
      (start, rest) = (request[..cut], request[cut..])
      paused.push(Paused { terminal: connect_and_send(start), rest, exchange })

      var served = connect_and_send(concat(["LIST\n", start]))
      served.read_expected([("LIST", "OK -")])
      paused.push(Paused { terminal: served, rest, exchange })
    }
  }

  var silent = List.filled_by(3, _ => Terminal()), newcomers = List<Terminal>()
  for delay in [0s, long_pause] {
    _ = tasks.sleep(delay)
    for _ in 0..200 {
      newcomers.push(connect_and_send("L") catch _ { continue })
    }
  }

  for edit terminal in silent {
    _ = terminal.read_reply() catch :closed { continue }
    panic("a silent terminal should give way")
  }

  if not connect_terminals(1).is_empty() { panic("a terminal that had sent something gave way") }
  for edit terminal in paused { terminal.finish() }
  stop_server(server)
}

// A terminal that has still to send the rest of its line.
type Paused { terminal: Terminal, rest: List<u8>, exchange: Exchange }

fn Paused.finish(edit self) {
  @terminal.send_bytes(concat([@rest, "\n"]))
  @terminal.read_expected([@exchange])
}

fn connect_and_send(bytes: [u8]) -> Terminal {
  var terminal = Terminal()
  terminal.send_bytes(bytes)
  terminal
}
