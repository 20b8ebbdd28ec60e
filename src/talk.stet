// Handles one connection. A change gets its reply only once it's safely on disk, and a query sees
// only what's on disk.
import error
import net
import tasks
import server/listener
import server/rules
import server/store
import ./commands
import ./protocol { Command }
import ./queries
import ./refusal { Refusal }
import ./send_ahead { Caller, max_ahead }
import ./state { database }

const max_line_size = 8_192  // This counts the line's ending.

pub const options: listener.Options = listener.Options {
  // A terminal may pause for as long as it likes. Callers are on this machine, so the system closes
  // the connection of one that has gone.
  idle_timeout: forever,
  read_timeout: forever,
  write_timeout: forever,

  // SPEC.md sets no time. This is ample for a change that has begun to be saved and answered, and
  // keeps a terminal that never reads from holding up a shutdown.
  shutdown_timeout: 4s,

  limits: tasks.Limits {
    // This is the listener's usual limit. Requests take milliseconds, so it only stops a bug from
    // holding the core that all the terminals share.
    cpu: :per_slice(10s),

    // A buffer can take three times its size while it grows. The rest is for the request in hand.
    memory: 4 * max_ahead,
  },

  // A terminal opens no files, but the store keeps all of its own open and can't take any back as
  // the minutes grow. This leaves it seven eighths of the limit, as README.md's rule assumes.
  files_per_connection: 7,
}

pub fn handle_connection(edit connection: listener.Connection) {
  wait_for_first_byte(edit connection)
  caller = Caller()
  loop {
    connection.mark_idle()  // A shutdown doesn't wait for a connection that is between requests.
    line = read_request(edit connection)
    reply = respond(line) catch e {
      match e {
        Refusal(refusal) => "ERR {refusal.code()}"
        // Neither OK nor ERR would be true of a change that may have been saved.
        error.Error(failure) => {
          Log.line("closing a connection, because the store failed: {failure}")
          return
        }
      }
    }

    caller.send_reply(edit connection, "{reply}\n")
  }
}

// Only during this wait may a newcomer to a full server take the terminal's place.
fn wait_for_first_byte(edit connection: listener.Connection) {
  connection.mark_idle()
  _ = connection.peek(1)
  connection.evict_when_full = :never
}

// The protocol has no message for the end of a connection.
pub fn send_goodbye(_socket: net.Conn, _reason: listener.EndReason) {}

// Returns the next line without its ending, or none if it was too long and has been discarded.
fn read_request(edit connection: listener.Connection) -> List<u8>? {
  // A request is just the bytes that were sent, and was within the limit.
  claim if succeeds and result is some(request) {
    sent = request + listener.line_ending(connection.had_crlf)
    connection.consumed == old connection.consumed + sent and sent.size <= 8_192
  }

  line = connection.read_line(max_line_size) catch :too_long {
    connection.skip_line()
    return none
  }

  ending_size = if connection.had_crlf { 2 } else { 1 }
  if line.size + ending_size > max_line_size { none } else { line }
}

fn respond(line: List<u8>?) -> Text {
  match protocol.parse(line else fail Refusal.line_too_long) {
    :command(command) => save(command)
    :query(query) => store.read_state(database.state(), state => queries.run(state, query))
  }
}

fn save(command: Command) -> Text {
  database.change(rules.no_caller(), (state, _) => commands.run(edit state, command))
}
