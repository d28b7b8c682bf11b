// Sends the replies that describe a mailbox, which are those to STATUS, VERSIONS, LIST and HELD.
import error
import server/listener
import /share/fingerprint
import /share/outline { Outline }
import ./capacity { memory_for_any, read_saved, reserve }
import ./refusal { Refusal }
import ./state { Company, Mailbox, MailboxId, MessageKey, Number, Version }

const lines_per_send = 128

pub fn send_status(edit connection: listener.Connection, found: Mailbox) {
  // Its client would go on to pull the first series, which is out of date.
  if found.newest.series > 1 { fail Refusal.old_client }
  connection.send("{status_of(found.newest)}\n")
}

fn status_of(version: Version) -> Text {
  "{if version.is_whole { "WHOLE" } else { "PARTIAL" }} {version.count}"
}

pub fn send_versions(
  edit connection: listener.Connection,
  company: Company,
  id: MailboxId,
  found: Mailbox,
) {
  send_list(edit connection, "VERSIONS", found.newest.number, memory: 0, number => {
    version = read_saved(state => state.version(company, id, number))
    "{number} {status_of(version)} {version.size.map(size => "{size}") else "?"} {version.series}"
  })
}

pub fn send_version(
  edit connection: listener.Connection,
  company: Company,
  id: MailboxId,
  number: Number,
) {
  (version, found) =
    read_saved(state => (state.version(company, id, number), state.mailbox(company, id)))

  send_list(edit connection, "MESSAGES", version.count, memory_for_any(found), at => {
    key = MessageKey { company, id, series: version.series, number: at }
    read_saved(state => summary_of(state.message(key)))
  })
}

pub fn send_held(
  edit connection: listener.Connection,
  company: Company,
  id: MailboxId,
  found: Mailbox,
) {
  send_list(edit connection, "MESSAGES", found.outlines, memory_for_any(found), number => {
    read_saved(state => summary_of(state.outline(company, id, number)))
  })
}

pub fn summary_of(message: Outline) -> Text {
  "{message.size()} {fingerprint.to_hex(message.message)}"
}

// Sends a heading with the count, and then the line for each number from 1 to that. `memory` is
// what it may take to work one line out.
fn send_list(
  edit connection: listener.Connection,
  heading: Str,
  count: Int,
  memory: Int,
  line_for: fn(Int) -> Text fails Refusal | error.Error | listener.EndReason,
) {
  connection.send("{heading} {count}\n")
  for done in 0..count by lines_per_send {
    reserve(edit connection, memory)
    var lines = ""
    for number in done + 1..=min(done + lines_per_send, count) { lines.add("{line_for(number)}\n") }

    connection.send(lines)
  }
}
