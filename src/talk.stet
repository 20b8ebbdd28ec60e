// Handles one connection. A change gets its reply only once it's safely on disk, and a query sees
// only what's on disk.
import error
import net
import tasks
import server/listener
import server/rules
import server/store
import ./commands
import ./protocol { Command }
import ./queries
import ./refusal { Refusal }
import ./room { Caller, Room, max_ahead }
import ./state { database }

const max_line_size = 8_192  // This counts the line's ending.

// How soon the server looks again for memory to read ahead.
const retry_delay = 100ms

// A terminal may pause for as long as it likes. Callers are on this machine, so the system closes
// the connection of one that has gone.
pub const options: listener.Options = listener.Options {
  idle_timeout: forever,
  read_timeout: forever,
  write_timeout: forever,
  shutdown_timeout: 4s,
  limits: tasks.Limits { cpu: :per_slice(10s), memory: 4 * max_ahead },

  // A terminal opens no files, but the store keeps all of its own open and can't take any back as
  // the minutes grow. This leaves it seven eighths of the limit, as README.md's rule assumes.
  files_per_connection: 7,
}

pub fn handle_connection(edit connection: listener.Connection) {
  wait_for_first_byte(edit connection)
  caller = Room.join()
  loop {
    // A buffer that has grown keeps its memory until no whole line is left in it.
    if not connection.buffered().has('\n') { Room.end_turn(caller.id) }

    connection.mark_idle()  // A shutdown doesn't wait for a connection that is between requests.
    line = read_request(edit connection)
    reply = respond(line) catch e {
      match e {
        Refusal(refusal) => "ERR {refusal.code()}"
        // Neither OK nor ERR would be true of a change that may have been saved.
        error.Error(failure) => {
          Log.line("closing a connection, because the store failed: {failure}")
          return
        }
      }
    }

    send_reply(edit connection, caller, "{reply}\n")
  }
}

// Only during this wait may a newcomer to a full server take the terminal's place.
fn wait_for_first_byte(edit connection: listener.Connection) {
  connection.mark_idle()
  _ = connection.peek(1)
  connection.evict_when_full = :never
}

// A caller that's stuck sending will never read, so while a reply waits, this reads its later
// requests into the connection's buffer. `send_while_reading` alone won't do, since it stops
// reading when memory is short and doesn't start again.
fn send_reply(edit connection: listener.Connection, caller: Caller, reply: [u8]) {
  socket = connection.socket
  var sent = 0
  while connection.buffered_size() < max_ahead {
    :sent(count) = net.Net.write_some(socket, reply[sent..]) else fail listener.EndReason.aborted
    sent += count
    if sent == reply.size { return }

    if net.read_would_block(socket) {
      wait_for_caller([socket], socket, forever)
    } else if caller.find_room(connection.buffered_size()) {
      connection.fill_buffer() catch :closed { break }
    } else {
      wait_for_caller([], socket, retry_delay)
    }
  }

  // The caller has sent all that it will or may.
  connection.send(reply[sent..])
  connection.flush()
}

fn wait_for_caller(to_read: [net.ConnId], to_write: net.ConnId, timeout: Duration) {
  _ = tasks.limit_waits(timeout, () => net.Net.wait_for_any(to_read, [to_write]))
  if tasks.is_canceled() { fail listener.EndReason.aborted }
}

// The protocol has no message for the end of a connection.
pub fn send_goodbye(_socket: net.Conn, _reason: listener.EndReason) {}

// Returns the next line without its ending, or none if it was too long and has been discarded.
fn read_request(edit connection: listener.Connection) -> List<u8>? {
  // A request is just the bytes that were sent, and was within the limit.
  claim if succeeds and result is some(request) {
    sent = request + listener.line_ending(connection.had_crlf)
    connection.consumed == old connection.consumed + sent and sent.size <= 8_192
  }

  line = connection.read_line(max_line_size) catch :too_long {
    connection.skip_line()
    return none
  }

  ending_size = if connection.had_crlf { 2 } else { 1 }
  if line.size + ending_size > max_line_size { none } else { line }
}

fn respond(line: List<u8>?) -> Text {
  match protocol.parse(line else fail Refusal.line_too_long) {
    :command(command) => save(command)
    :query(query) => store.read_state(database.state(), state => queries.run(state, query))
  }
}

fn save(command: Command) -> Text {
  database.change(rules.no_caller(), (state, _) => commands.run(edit state, command))
}
