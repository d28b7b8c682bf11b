// Restores a confirmed message and sends it, in reply to GET.
import runtime
import system
import server/listener
import server/slots
import /share/fingerprint
import /share/limits
import ./capacity { memory_to_load, read_saved, reserve, server_is_busy, turn_timeout }
import ./lists { summary_of }
import ./opened { Found }
import ./state { MessageKey, Number, State }

// A download keeps its outline for as long as the client takes, which a reservation doesn't cover.
// So a company's downloads of large outlines also take turns at a third of the memory.
pub fn download(
  edit connection: listener.Connection,
  found: Found,
  series: Number,
  number: Number,
) {
  key = found.handle.key(series, number)
  needed = memory_to_load(key, found.mailbox)
  if needed <= limits.max_piece_size { return send_message(edit connection, key) }
  connection.flush()
  share = (runtime.read(:memory_limit) else system.no_limit) / 3
  slots.run_when_free_by_size(key.company, needed, share, turn_timeout, () => {
    reserve(edit connection, needed)
    send_message(edit connection, key)
  }) else fail server_is_busy
}

// Restores one part at a time, so only the outline stays in memory. Once the bytes have begun, a
// failure can only close the connection, since a reply would pass for mail.
fn send_message(edit connection: listener.Connection, key: MessageKey) {
  // After the header, it sends each part of the message under this key, once and in order.
  claim before listener.Connection.send(_, bytes) {
    sent = listener.Connection.send.calls.size
    any State.message(_, asked) returned saved {
      asked == key
        and (sent == 0
          or (saved.parts.get(sent - 1) is some(part) and fingerprint.names(part.written, bytes)))
    }
  }

  claim if succeeds {
    any State.message(_, _) returned saved {
      listener.Connection.send.calls.size == saved.parts.size + 1
    }
  }

  message = read_saved(state => state.message(key))
  connection.send("MESSAGE {summary_of(message)}\n")
  for done, part in message.parts {
    invariant listener.Connection.send.calls.size == done + 1

    bytes = read_saved(state => state.restore_part(key.company, part)) catch e {
      Log.line("the store failed: {e}")
      fail listener.EndReason.aborted
    }

    prove if bytes is some(text) { fingerprint.names(part.written, text) }

    // By `State.confirm` and `stays_restorable`, this only panics if the store has lost a row.
    connection.send(bytes else panic("a confirmed message's parts can be restored"))
  }
}
