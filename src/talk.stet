// Handles one connection. A change gets its reply only once it's safely on disk, and a query sees
// only what's on disk.
import error
import net
import tasks
import server/listener
import server/rules
import server/store
import ./commands
import ./protocol { Command }
import ./queries
import ./refusal { Refusal }
import ./state { database }

const max_line_size = 8_192  // This counts the line's ending.

// How much a caller may send ahead while it reads none of its replies.
const max_unread_requests = 16 << 20

// A terminal may pause for as long as it likes. Callers are on this machine, so the system closes
// the connection of one that has gone.
pub const options: listener.Options = listener.Options {
  idle_timeout: forever,
  read_timeout: forever,
  write_timeout: forever,
  shutdown_timeout: 4s,
  limits: tasks.Limits { cpu: :per_slice(10s), memory: 4 * max_unread_requests },

  // A terminal opens no files, but the store keeps all of its own open and can't take any back as
  // the minutes grow. This leaves it seven eighths of the limit, as README.md's rule assumes.
  files_per_connection: 7,
}

pub fn handle_connection(edit connection: listener.Connection) {
  loop {
    connection.mark_idle()  // A shutdown doesn't wait for a connection that is between requests.
    line = read_request(edit connection)
    reply = respond(line) catch e {
      match e {
        Refusal(refusal) => "ERR {refusal.code()}"
        // Neither OK nor ERR would be true of a change that may have been saved.
        error.Error(failure) => {
          Log.line("closing a connection, because the store failed: {failure}")
          return
        }
      }
    }

    connection.send_while_reading("{reply}\n", max_unread_requests)
  }
}

// The protocol has no message for the end of a connection.
pub fn send_goodbye(_socket: net.Conn, _reason: listener.EndReason) {}

// Returns the next line without its ending, or none if it was too long and has been discarded.
fn read_request(edit connection: listener.Connection) -> List<u8>? {
  // A request is just the bytes that were sent, and was within the limit.
  claim if succeeds and result is some(request) {
    sent = request + listener.line_ending(connection.had_crlf)
    connection.consumed == old connection.consumed + sent and sent.size <= 8_192
  }

  line = connection.read_line(max_line_size) catch :too_long {
    connection.skip_line()
    return none
  }

  ending_size = if connection.had_crlf { 2 } else { 1 }
  if line.size + ending_size > max_line_size { none } else { line }
}

fn respond(line: List<u8>?) -> Text {
  match protocol.parse(line else fail Refusal.line_too_long) {
    :command(command) => save(command)
    :query(query) => store.read_state(database.state(), state => queries.run(state, query))
  }
}

fn save(command: Command) -> Text {
  database.change(rules.no_caller(), (state, _) => commands.run(edit state, command))
}
