// Starts the built server for a script, and talks to it. A script begins in an empty folder, with
// the program's path in PROGRAM and a free port in PORT.
import codec
import exec
import io
import net
import settings
import system
import tasks
import server/listener

// The server is short of nothing that isn't limited here.
pub data Limits { open_files: Int? = none, memory_mib: Int? = none }

fn program() -> exec.Command {
  exec.any_program(Env.get("PROGRAM") else panic("PROGRAM isn't set"))
}

fn options(limits: Limits) -> exec.Start {
  var start = exec.Start {
    error: :inherit,
    settings: [exec.EnvVar { name: "DATA", value: "data" }],
  }

  if limits.open_files is some(most) {
    start.limits.push(exec.ResourceLimit { resource: :files, soft: most, hard: most })
  }

  if limits.memory_mib is some(most) {
    start.settings.push(exec.EnvVar { name: "STET_MEMORY", value: system.any_setting("{most}M") })
  }

  start
}

// Runs a server that's expected to exit by itself.
pub fn run_server() -> exec.RunResult { exec.run(program(), options(Limits {}), timeout: 30s) }

pub fn start_server(limits: Limits = Limits {}) -> exec.Child {
  :started(server) = exec.start(program(), options(limits)) else panic("the server didn't start")
  for _ in 0..600 {
    _ = connect() catch _ {
      _ = tasks.sleep(50ms)
      continue
    }

    return server
  }

  panic("the server didn't listen")
}

pub fn stop_server(take server: exec.Child) {
  if exec.stop(server, :term, 10s) is not :exited(0) { panic("the server didn't stop cleanly") }
}

pub fn remove_data() { io.remove_tree("data") }

pub fn connect() -> net.Conn {
  net.connect("127.0.0.1", settings.port("PORT") else panic("PORT isn't set"))
}

// A request, and the reply that it should get.
pub type Exchange = (Text, Text)

pub unique type Terminal { pub socket: net.Conn, connection: listener.Connection }

pub fn Terminal.new() -> Terminal {
  socket = connect()
  connection = listener.wrap_outgoing(socket.id(), 60s)
  Terminal { socket, connection }
}

// Sends requests, and returns their replies. It sends 2,000 at a time before it reads any reply,
// which is more than the system's buffers hold.
pub fn Terminal.send(edit self, requests: [Text]) -> List<Text> {
  var replies = List<Text>()
  for batch in requests.chunks(2_000) {
    @connection.send("{batch.join("\n")}\n")
    for _ in batch { replies.push(@read_reply()) }
  }

  replies
}

// Sends bytes that needn't be whole lines, and reads nothing.
pub fn Terminal.send_bytes(edit self, bytes: [u8]) {
  @connection.send(bytes)
  @connection.flush()
}

// Sends all of the requests, and reads nothing.
pub fn Terminal.send_ahead(edit self, exchanges: [Exchange]) {
  @send_bytes("{exchanges.map(exchange => exchange.0).join("\n")}\n")
}

// Reads and checks the replies to requests that have already been sent.
pub fn Terminal.read_expected(edit self, exchanges: [Exchange]) {
  for exchange in exchanges { expect_reply(exchange, @read_reply()) }
}

pub fn Terminal.read_reply(edit self) -> Text { @connection.read_line(1 << 20).utf8_lossy() }

pub fn Terminal.expect_replies(edit self, exchanges: [Exchange]) {
  for i, reply in @send(exchanges.map(exchange => exchange.0)) { expect_reply(exchanges[i], reply) }
}

fn expect_reply(exchange: Exchange, reply: Str) {
  (request, expected) = exchange
  if reply != expected {
    Log.line("{request.first_bytes(80)} got {reply.first_bytes(80)}")
    panic("a reply was wrong")
  }
}

// These two use a new connection.
pub fn send(requests: [Text]) -> List<Text> {
  var terminal = Terminal()
  terminal.send(requests)
}

pub fn expect_replies(exchanges: [Exchange]) {
  var terminal = Terminal()
  terminal.expect_replies(exchanges)
}

// Connects terminals that each send LIST, until there are `most` or the server closes one. Each
// needs an open file, so passing the server's limit on those takes every place.
pub fn connect_terminals(most: Int) -> List<Terminal> {
  var terminals = List<Terminal>()
  while terminals.size < most {
    var terminal = Terminal()
    began = Clock.monotonic()
    _ = terminal.send(["LIST"]) catch _ {
      if Clock.monotonic() - began > 5s { panic("a terminal was neither served nor closed") }
      break
    }

    terminals.push(terminal)
  }

  terminals
}

// Opens a meeting, and fills it up to entry 1,999 with corrections that don't compress. The
// requests are 8 MB, and take 16 MB of the disk.
pub fn full_meeting(name: Str) -> List<Exchange> {
  var exchanges: List<Exchange> = [
    ("OPEN {name} ann,bob", "OK 1"),
    ("MOVE {name} 1 ann bob x", "OK 2 1"),
  ]
  for number in 3..=1_999 {
    word = codec.base64(Random.bytes(3_000))
    exchanges.push(("CORRECT {name} {number - 1} 1 ann 1 1 {word}", "OK {number} {word}"))
  }

  exchanges
}

// Fills `count` meetings, with all of the terminals at work at once.
pub fn fill_meetings(edit terminals: [Terminal], count: Int) {
  step = terminals.size
  if step == 0 { panic("no terminal was served") }
  tasks.each(edit terminals, (first, terminal) => {
    for number in first..count by step {
      for batch in full_meeting("m{number}").chunks(10) { terminal.expect_replies(batch) }
    }
  })
}
