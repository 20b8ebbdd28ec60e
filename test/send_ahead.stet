// Callers that send a whole batch before they read any reply, to a server that's short of memory.
import exec
import tasks
import ./harness {
  Exchange, Limits, Terminal, expect_replies, full_meeting, remove_data, start_server, stop_server,
}

fn main() {
  for (memory_mib, callers) in [(64, 12), (128, 12), (256, 24), (512, 24)] {
    send_random_amounts(memory_mib, callers)
  }

  go_on_once_others_leave()
  send_on_several_before_reading()
  fill_two_meetings_each()
  keep_all_terminals_busy()
}

fn fill_two_meetings_each() {
  server = start_with_a_motion(256)
  _ = tasks.map_index(10, i => send_then_read(full_meeting("a{i}") + full_meeting("b{i}")))
  stop_server(server)
}

// Every caller that keeps to README.md's rule finishes, and so does one that reads as it goes.
// Those that have finished stay connected.
fn send_random_amounts(memory_mib: Int, callers: Int) {
  server = start_with_a_motion(memory_mib)
  most = min(16 << 20, (memory_mib << 20) / 16)
  sizes = List.filled_by(callers, i => if i % 2 == 0 { most } else { Random.below(most) })
  Log.line("at {memory_mib}M, sending {sizes} bytes ahead")
  _ = tasks.all(
    () => tasks.map(sizes, size => send_then_read(batch_of(size))),
    () => read_as_it_goes("steady"),
  )
  stop_server(server)
}

// Callers that never read may make others wait to send ahead, but only while they stay.
fn go_on_once_others_leave() {
  server = start_with_a_motion(256)
  batch = batch_of(16 << 20)
  _ = tasks.all(
    () => tasks.within(6s, () => tasks.map_index(12, _ => never_read(batch))),
    () => {
      _ = tasks.sleep(3s)
      tasks.all(() => send_then_read(batch), () => read_as_it_goes("steady"))
    },
  )
  stop_server(server)
}

// While memory is free, no caller waits for another to read.
fn send_on_several_before_reading() {
  server = start_with_a_motion(256)
  batch = batch_of(16 << 20)
  var terminals = List.filled_by(4, _ => Terminal())
  for edit terminal in terminals { terminal.send_ahead(batch) }
  for edit terminal in terminals { terminal.read_expected(batch) }
  stop_server(server)
}

// README.md allows 64 terminals at 256M. Some make changes, some send ahead, and the rest leave the
// longest reply waiting.
fn keep_all_terminals_busy() {
  server = start_with_a_motion(256)
  names = List.filled_by(9_999, i => "n{i.zero_pad(31)}")
  expect_replies(names.map(name => ("OPEN {name} ann,bob", "OK 1")))
  batch = batch_of(16 << 20)
  list: Exchange = ("LIST", "OK a,{names.join(",")}")
  lists = List.filled(30, list)
  _ = tasks.all(
    () => tasks.map(names[..4], name => expect_replies(full_meeting(name)[1..])),
    () => tasks.map_index(12, _ => send_then_read(batch)),
    () => tasks.map_index(48, _ => send_then_read(lists, pause: 3s)),
  )
  stop_server(server)
}

fn send_then_read(batch: [Exchange], pause: Duration = 0s) -> Terminal {
  var terminal = Terminal()
  terminal.send_ahead(batch)
  _ = tasks.sleep(pause)
  terminal.read_expected(batch)
  terminal
}

fn never_read(batch: [Exchange]) {
  var terminal = Terminal()
  terminal.send_ahead(batch) catch _ { return }
  _ = tasks.sleep(forever)
}

fn read_as_it_goes(meeting: Str) {
  var terminal = Terminal()
  for exchange in full_meeting(meeting).first_items(200) { terminal.expect_replies([exchange]) }
}

fn start_with_a_motion(memory_mib: Int) -> exec.Child {
  remove_data()
  server = start_server(Limits { memory_mib })
  expect_replies([("OPEN a ann,bob", "OK 1"), ("MOVE a 1 ann bob {"x".repeat(4_000)}", "OK 2 1")])
  server
}

// Returns requests of nearly `size` bytes. The first few KB get more replies than a socket holds.
fn batch_of(size: Int) -> List<Exchange> {
  show: Exchange = ("SHOW a 1", "OK 1 PENDING {"x".repeat(4_000)}")
  filler: Exchange = ("x".repeat(8_191), "ERR UNKNOWN_COMMAND")
  List.filled(1_800, show) + List.filled(max(size / 8_192 - 2, 0), filler)
}
