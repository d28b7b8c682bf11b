// Makes a file its mailbox's newest version, and sends only the messages that the mailbox lacks.
import error
import /share/fingerprint { Fingerprint }
import /share/limits { max_kept }
import ./changes
import ./mailbox_file { MailboxFile }
import ./push_session { PushSession }
import ./session { Version }

// What a mailbox's first push carries on from.
const no_version = Version { number: 0, is_whole: false, count: 0, size: 0, series: 1 }

pub fn push(edit server: PushSession, path: Path, may_replace: Bool) {
  claim before PushSession.end_version { MailboxFile.fail_unless_intact returned _ }
  claim if succeeds { MailboxFile.fail_unless_intact returned _ }

  // A rename during any reading of the file is noticed.
  claim if succeeds {
    after MailboxFile.fail_unless_intact returned _ { PushSession.versions returned _ }
  }

  file = mailbox_file.scan(path, () => server.keep_alive())
  names = file.messages.map(message => message.name)
  newest = server.newest_version() else no_version
  stored = names_in(edit server, newest)
  held = if newest == no_version { Map() } else { server.held() }
  if not may_replace and not held.is_empty() and not names.any(name => held.has(name)) {
    fail error.other(
      "the file has none of that mailbox's messages, so check the name, or pass --replace"
    )
  }

  summary = match changes.plan(newest, stored, names) {
    :unchanged => {
      file.fail_unless_intact(() => server.keep_alive())
      server.fail_if_renamed()
      "version {newest.number}: unchanged"
    }
    :send(series, done) => {
      send_messages(edit server, series, done, file, held)
      file.fail_unless_intact(() => server.keep_alive())

      // Another push may have made or ended a version meanwhile, so these are only known now.
      (made, previous) = server.end_version(series, names.size)
      before = if previous == newest {
        stored
      } else {
        names_in(edit server, previous else no_version)
      }

      change = changes.difference(before, names)
      "version {made.number}: {change.added} added, {change.removed} removed"
    }
  }

  messages = names.size.with_noun("message", "messages")
  sent = server.bytes_sent().with_commas()
  size = file.messages.sum(message => message.size).with_commas()
  Console.print("{messages} confirmed: sent {sent} bytes for {size}")
  Console.print(summary)
}

fn names_in(edit server: PushSession, version: Version) -> List<Fingerprint> {
  if version == no_version { return [] }
  server.messages(version).map(message => message.name)
}

// Held messages go along with the next new one, so they take no round trip of their own.
fn send_messages(
  edit server: PushSession,
  series: Int,
  done: Size,
  file: MailboxFile,
  held: Map<Fingerprint, u64>,
) {
  var kept = List<u64>()
  for number in done + 1..=file.messages.size {
    message = file.messages[number - 1]
    if held.get(message.name) is some(outline) {
      kept.push(outline)
      if kept.size < max_kept and number < file.messages.size { continue }
      server.keep(series, number + 1 - kept.size, kept)
    } else {
      server.push(series, number, file.bytes_of(message), kept)
    }

    kept.clear()
  }
}
