// The terminals and the stored minutes share the process's limit on open files.
import exec
import ./harness {
  Limits, Terminal, connect_terminals, expect_replies, fill_meetings, full_meeting, remove_data,
  send, start_server, stop_server,
}

fn main() {
  for open_files in [128, 300, 1_024] { check_share_of_terminals(open_files) }
  fill_under_a_low_limit()
  for (memory_mib, meetings) in [(128, 12), (256, 4), (512, 2)] {
    remove_data()
    fill_at_readme_limit(memory_mib, meetings)
  }

  recover_from_too_low_a_limit()
}

// README.md's rule asks for 212 files here. This goes past it on purpose, since the rule leaves so
// much to spare on a little data that it would hold even if the terminals took the store's share.
// When 48 terminals were served under this limit, changes stopped at about 50 meetings.
fn fill_under_a_low_limit() {
  server = start_server(Limits { open_files: 128 })
  var terminals = connect_terminals(48)
  fill_meetings(edit terminals, 56)
  stop_server(server)
}

// With the limit that README.md asks for, every change gets its OK, however many terminals connect.
fn fill_at_readme_limit(memory_mib: Int, meetings: Int) {
  open_files = 128 + meetings * 3 / 2 * (512 / memory_mib)
  server = start_server(Limits { open_files, memory_mib })
  var terminals = connect_terminals(open_files)
  fill_meetings(edit terminals, meetings)
  stop_server(server)
}

// README.md's rule holds for more data than a test can write only if the store is left the rest.
fn check_share_of_terminals(open_files: Int) {
  server = start_server(Limits { open_files })
  served = connect_terminals(open_files).size
  if not (open_files / 12 <= served <= open_files / 8) {
    Log.line("{served} terminals were served under a limit of {open_files}")
    panic("the terminals should get nearly an eighth of the open files")
  }

  stop_server(server)
}

// When changes have stopped for lack of files, a higher limit lets them go on from the last OK.
fn recover_from_too_low_a_limit() {
  remove_data()
  server = start_server(Limits { open_files: 20, memory_mib: 32 })
  exchanges = full_meeting("a") + full_meeting("b") + full_meeting("c")
  var terminal = Terminal(), done = 0
  while done < exchanges.size {
    terminal.expect_replies([exchanges[done]]) catch _ { break }
    done += 1
  }

  if done == exchanges.size { panic("the files never ran out") }
  _ = exec.stop(server, :term, 10s)

  restarted = start_server(Limits { open_files: 1_024, memory_mib: 32 })
  _ = send([exchanges[done].0])  // This got no reply, so it may have been saved.
  expect_replies(exchanges[done + 1..])
  stop_server(restarted)
}
