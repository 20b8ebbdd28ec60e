// Runs README.md's own commands to back up and restore, and damages data as it describes.
import exec
import io
import system
import tasks
import unix
import ./harness {
  Exchange, Limits, Terminal, expect_replies, full_meeting, remove_data, run_server, start_server,
  stop_server,
}

const readme: [u8] = embed "../README.md"

// With this little memory, the store is soon writing and merging files.
const small = Limits { memory_mib: 64 }

fn main() {
  entries = back_up_a_busy_server()
  damage_old_minutes(entries)
  restore(entries)
  lose_the_latest_write()
}

// Returns a query for each change that got OK, with the reply that it should get.
fn back_up_a_busy_server() -> List<Exchange> {
  server = start_server(small)
  var entries = write_until_closed("first")
  (written, _, _) = tasks.all(
    () => tasks.map_index(8, i => write_until_closed("m{i}", meetings: 100)),
    () => {
      _ = tasks.sleep(2s)
      if not run_readme_line("kill -TERM", exec.Exec.pid(server)) { panic("it wasn't stopped") }
      if not run_readme_line("mkdir backup") { panic("the backup failed") }
    },
    () => exec.wait_for_end(server),
  )

  if run_readme_line("mkdir backup") { panic("a backup was written over another") }
  for more in written { entries.extend(more) }
  entries
}

fn write_until_closed(prefix: Str, meetings: Int = 1) -> List<Exchange> {
  var terminal = Terminal(), entries = List<Exchange>()
  for meeting in 0..meetings {
    name: Text = "{prefix}-{meeting}"
    var wording = "x"
    for i, exchange in full_meeting(name) {
      terminal.expect_replies([exchange]) catch _ { return entries }
      if i < 2 { continue }

      word = exchange.0.last_bytes(4_000)
      entry: Text = "CORRECTED 1 ann AT 1 STRIKE 1 \"{wording}\" INSERT \"{word}\""
      entries.push(("ENTRY {name} {i + 1}", "OK {i + 1} {entry}"))
      wording = word
    }
  }

  entries
}

// The server starts, and the damage shows only when a query reaches it.
fn damage_old_minutes(entries: [Exchange]) {
  for name in io.list_names("data/store") {
    if not name.ends_with(".table") { continue }
    var contents = io.read("data/store/{name}")
    middle = contents.size / 2
    if contents.size > 1 << 20 { contents[middle] ^= 1 }
    io.save("data/store/{name}", contents, durable: false)
  }

  server = start_server(small)
  expect_replies(entries) catch _ {
    _ = exec.stop(server, :term, 10s)
    return
  }

  panic("the damage didn't show")
}

fn restore(entries: [Exchange]) {
  if run_readme_line("mkdir data") { panic("a backup was restored over other data") }
  io.rename("data", "damaged")
  if not run_readme_line("mkdir data") { panic("the restore failed") }

  server = start_server(small)
  expect_replies(entries)
  expect_replies(full_meeting("after"))
  stop_server(server)
}

// After SIGTERM, losing the end of the journal stops the next start. After a kill it can't be told
// from a write that was never finished.
fn lose_the_latest_write() {
  cut_latest_write_after(:term)
  if run_server().code() != 4 { panic("the server should refuse damaged data") }

  cut_latest_write_after(:kill)
  server = start_server()
  expect_replies([("LIST", "OK earlier")])
  stop_server(server)
  if not io.exists("data/state.torn") { panic("what was removed should be kept") }
}

fn cut_latest_write_after(signal: unix.SignalKind) {
  remove_data()
  server = start_server()
  expect_replies([("OPEN earlier ann", "OK 1"), ("OPEN the-last-one ann", "OK 1")])
  _ = exec.stop(server, signal, 10s)

  journal = io.read("data/state.1")
  io.save(
    "data/state.1",
    journal[..journal.find_bytes("the-last-one") else panic("it wasn't saved")],
  )
}

// Runs the command in README.md that begins with `start`, and returns whether it succeeded.
fn run_readme_line(start: Str, pid: Int = 0) -> Bool {
  text = readme.utf8_lossy()
  line = text.lines().first_where(it => it.starts_with("    ") and it.trim().starts_with(start))
    else panic("README.md lacks a step")
  options = exec.Start {
    settings: [exec.EnvVar { name: "pid", value: system.any_setting("{pid}") }],
  }

  exec.run(exec.any_shell("sh", line), options, timeout: 60s).code() == 0
}
