// Starts the built server for a script, and talks to it. A script begins in an empty folder, with
// the program's path in PROGRAM and a free port in PORT.
import exec
import net
import settings
import tasks
import server/listener

pub fn start_server() -> exec.Child {
  program = Env.get("PROGRAM") else panic("PROGRAM isn't set")
  options = exec.Start { error: :inherit, settings: [exec.EnvVar { name: "DATA", value: "saved" }] }
  :started(server) =
    exec.start(exec.any_program(program), options) else panic("the server didn't start")

  for _ in 0..600 {
    _ = connect() catch _ {
      _ = tasks.sleep(50ms)
      continue
    }

    return server
  }

  panic("the server didn't listen")
}

pub fn connect() -> net.Conn {
  net.connect("127.0.0.1", settings.port("PORT") else panic("PORT isn't set"))
}

// Sends requests on a new connection, and returns their replies. It sends 2,000 at a time before it
// reads any reply, which is more than the system's buffers hold.
pub fn send(requests: [Text]) -> List<Text> {
  socket = connect()
  var connection = listener.wrap_outgoing(socket.id(), 60s), replies = List<Text>()
  for batch in requests.chunks(2_000) {
    connection.send("{batch.join("\n")}\n")
    for _ in batch { replies.push(connection.read_line(1 << 20).utf8_lossy()) }
  }

  replies
}

pub fn expect_replies(exchanges: [(Text, Text)]) {
  for i, reply in send(exchanges.map(exchange => exchange.0)) {
    (request, expected) = exchanges[i]
    if reply != expected {
      Log.line("{request.first_bytes(80)} got {reply.first_bytes(80)}")
      panic("a reply was wrong")
    }
  }
}
