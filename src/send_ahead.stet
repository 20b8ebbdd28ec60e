// Sends replies to callers that may send many requests before they read any.
//
// A caller that's stuck sending will never read, so while a reply waits, the server reads its later
// requests into the connection's buffer. That memory isn't given back until the whole batch has
// been answered, so unfinished batches could keep memory short for good. To prevent that, one
// caller at a time has the turn, and goes on regardless. README.md promises the three limits below.
import net
import runtime
import tasks
import server/listener

// The most that one caller may send ahead, however much memory there is.
pub const max_ahead = 16 << 20

// Memory is short once half of the limit is in use.
const shortage_divisor = 2

// While it is, the caller that has the turn may be ahead by a sixteenth of the limit.
const share_divisor = 16

// How soon the server looks again for memory to read ahead.
const retry_delay = 100ms

// ## Sending a reply

// One connection. If it ends while it has the turn, so does the turn.
pub unique type Caller { id: Int } cleanup Turn.end(id)

pub fn Caller.new() -> Caller { Turn.add_caller() }

pub fn Caller.send_reply(self, edit connection: listener.Connection, reply: [u8]) {
  @send_and_read_ahead(edit connection, reply)

  // A buffer that has grown keeps its memory until no whole line is left in it.
  has_finished_batch = not connection.buffered().has('\n')
  if has_finished_batch { Turn.end(@id) }
}

// The listener's `send_while_reading` won't do, since it stops reading when memory is short and
// doesn't start again.
fn Caller.send_and_read_ahead(self, edit connection: listener.Connection, reply: [u8]) {
  socket = connection.socket
  var sent = 0
  while connection.buffered_size() < max_ahead {
    :sent(count) = net.Net.write_some(socket, reply[sent..]) else fail listener.EndReason.aborted
    sent += count
    if sent == reply.size { return }

    if net.read_would_block(socket) {
      wait_for_caller([socket], socket, forever)
    } else if not is_memory_short()
        or (is_within_share(connection.buffered_size()) and Turn.try_to_take(@id)) {
      connection.fill_buffer() catch :closed { break }
    } else {
      wait_for_caller([], socket, retry_delay)
    }
  }

  // The caller has sent all that it will or may.
  connection.send(reply[sent..])
  connection.flush()
}

fn wait_for_caller(to_read: [net.ConnId], to_write: net.ConnId, timeout: Duration) {
  _ = tasks.limit_waits(timeout, () => net.Net.wait_for_any(to_read, [to_write]))
  if tasks.is_canceled() { fail listener.EndReason.aborted }
}

// It's never short without a limit, and counts as short if its use is unknown.
fn is_memory_short() -> Bool {
  limit = runtime.read(:memory_limit) else return false
  used = runtime.read(:memory) else return true
  used >= limit / shortage_divisor
}

fn is_within_share(bytes_ahead: Int) -> Bool {
  limit = runtime.read(:memory_limit) else return true
  bytes_ahead < limit / share_divisor
}

// ## The turn

pub shared port Turn = TurnState { add_caller, try_to_take, end }

pub type TurnState { holder: Int? = none, caller_count: Int = 0 }

pub fn TurnState.new() -> TurnState { TurnState {} }

pub fn TurnState.add_caller(edit self) -> Caller {
  @caller_count += 1
  Caller { id: @caller_count }
}

// Takes the turn if it's free, and returns whether the caller now has it.
pub fn TurnState.try_to_take(edit self, id: Int) -> Bool {
  if @holder is none { @holder = id }
  @holder == id
}

pub fn TurnState.end(edit self, id: Int) {
  if @holder == id { @holder = none }
}
