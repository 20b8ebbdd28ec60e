// Stores 1,000 full meetings under a limit of 1,024 open files, with every place for a terminal
// taken. That needs 17 GB of disk and about ten minutes. Run it in an empty folder, with the
// program's path in PROGRAM and a free port in PORT.
import ../test/harness { Limits, connect_terminals, fill_meetings, start_server, stop_server }

const open_files = 1_024

fn main() {
  server = start_server(Limits { open_files })
  var terminals = connect_terminals(open_files)
  fill_meetings(edit terminals[..48], 1_000)
  stop_server(server)
}
