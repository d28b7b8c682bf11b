// Sends the replies that describe a mailbox, which are those to STATUS, VERSIONS, LIST and HELD.
import error
import server/listener
import /share/fingerprint
import /share/outline { Outline }
import ./capacity { memory_for_any, read_saved, reserve }
import ./opened { Found }
import ./refusal { Refusal }
import ./state { Handle, Number, Version }

const lines_per_send = 128

pub fn send_status(edit connection: listener.Connection, found: Found) {
  // Its client would go on to pull the first series, which is out of date.
  if found.mailbox.newest.series > 1 { fail Refusal.old_client }
  connection.send("{status_of(found.mailbox.newest)}\n")
}

fn status_of(version: Version) -> Text {
  "{if version.is_whole { "WHOLE" } else { "PARTIAL" }} {version.count}"
}

pub fn send_versions(edit connection: listener.Connection, found: Found) {
  Handle { company, id, .. } = found.handle
  send_list(edit connection, "VERSIONS", found.mailbox.newest.number, memory: 0, number => {
    version = read_saved(state => state.version(company, id, number))
    "{number} {status_of(version)} {version.size.map(size => "{size}") else "?"} {version.series}"
  })
}

pub fn send_version(edit connection: listener.Connection, found: Found, number: Number) {
  Handle { company, id, .. } = found.handle

  // The mailbox is read again, since the version may have gained a larger outline meanwhile.
  (version, mailbox) =
    read_saved(state => (state.version(company, id, number), state.mailbox(company, id)))

  send_list(edit connection, "MESSAGES", version.count, memory_for_any(mailbox), at => {
    key = found.handle.key(version.series, at)
    read_saved(state => summary_of(state.message(key)))
  })
}

pub fn send_held(edit connection: listener.Connection, found: Found) {
  Handle { company, id, .. } = found.handle
  memory = memory_for_any(found.mailbox)
  send_list(edit connection, "MESSAGES", found.mailbox.outlines, memory, number => {
    read_saved(state => summary_of(state.outline(company, id, number)))
  })
}

pub fn summary_of(message: Outline) -> Text {
  "{message.size()} {fingerprint.to_hex(message.message)}"
}

// Sends a heading with the count, and then the line for each number from 1 to that. `memory` is
// what it may take to work one line out.
fn send_list(
  edit connection: listener.Connection,
  heading: Str,
  count: Int,
  memory: Int,
  line_for: fn(Int) -> Text fails Refusal | error.Error | listener.EndReason,
) {
  connection.send("{heading} {count}\n")
  for done in 0..count by lines_per_send {
    reserve(edit connection, memory)
    var lines = ""
    for number in done + 1..=min(done + lines_per_send, count) { lines.add("{line_for(number)}\n") }

    connection.send(lines)
  }
}
