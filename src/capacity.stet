// Shares out the store, the memory and the core when many requests want them. A push waits for a
// busy server and gives up on one that has failed, so this also tells the two apart.
import backoff
import error
import server/config
import server/listener
import server/marks
import server/slots
import server/store
import /share/limits
import ./state { Company, Mailbox, MessageKey, State, database }

// Fail with this to reply `ERR busy` and close the connection. It's also the listener's own reason
// when it has no connection or memory free, so `talk.send_goodbye` answers both alike.
pub const server_is_busy = listener.EndReason.full

// How many times its own size an outline may take in memory, when it's loaded from the store.
const loading_growth = 10

// How long a request may wait for its turn, which is less than the client waits for a reply.
pub const turn_timeout = 90s

// How much of a company's mail is reviewed at once, apart from small messages.
const review_share = 64 << 20

// The store gives up on a read after this long, even if nothing else is going on.
const store_read_timeout = 60s

// Reads what's saved now. When others have written much since a read began, the store ends it, so
// that it can merge its files. That says nothing against the store, so the read starts again.
pub fn read_saved<T: Copy + Owned, E: Copy>(
  read: pure fn(State) -> T fails E | error.Error allowing marks.Rows,
) -> T fails E | error.Error | listener.EndReason {
  var retries = backoff.Backoff.new()
  loop {
    began = Clock.monotonic()
    return store.read_state(database.state(), read) catch error.Error(failure) {
      if failure.cause is not :slow or Clock.monotonic() - began >= store_read_timeout {
        fail failure
      }

      if not retries.wait() { fail server_is_busy }
      continue
    }
  }
}

// A push waits for a busy server, so a request that wouldn't fit alone mustn't be told that it's
// busy.
pub fn reserve(edit connection: listener.Connection, bytes: Int) {
  connection.reserve_memory(bytes) catch reason {
    if reason is not :full or config.has_memory_for_growth(bytes) { fail reason }
    fail error.other("the memory limit leaves no room for a request that needs {bytes >> 20} MB")
  }
}

// How much memory it may take to load the message under this key, if the mailbox has one.
pub fn memory_to_load(key: MessageKey, found: Mailbox) -> Int {
  is_new = (key.series, key.number) > (found.newest.series, found.newest.count)
  if is_new { 0 } else { memory_for_any(found) }
}

pub fn memory_for_any(mailbox: Mailbox) -> Int { mailbox.largest_outline * loading_growth }

// A review reads all of its message from one state. If many large ones shared the core, each would
// take so long that the store ended it, so they take turns.
pub fn in_turn<T, E>(
  company: Company,
  size: Int,
  deadline: MonotonicTime,
  review: fn() -> T fails E | listener.EndReason,
) -> T {
  if size <= limits.max_piece_size { return review() }
  timeout = deadline - Clock.monotonic()
  slots.run_when_free_by_size("reviews:{company}", size, review_share, timeout, review)
    else fail server_is_busy
}
