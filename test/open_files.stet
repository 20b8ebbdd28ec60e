// The terminals and the stored minutes share the process's limit on open files.
import ./harness { Limits, connect_terminals, fill_meetings, start_server, stop_server }

fn main() {
  server = start_server(Limits { open_files: 128 })
  var terminals = connect_terminals(48)
  fill_meetings(edit terminals, 56)
  stop_server(server)
}
