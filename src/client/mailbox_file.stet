// Splits a mailbox file into messages. Each keeps its separator line, its quoting and the blank
// line after it, so that the messages add up to the file exactly.
import error
import file_details
import io
import system
import extra/mbox
import /share/fingerprint { Fingerprint }
import /share/limits { max_message_size }

// Some editors put this at the top of a file.
pub const byte_order_mark = "\u{feff}"

// How often a file that keeps being written in place is read again, before it counts as changed.
const max_checks = 3

// An edit can keep the size and put `modified` back, but not `changed`. Some edits change none of
// them, such as one through a mapping, so equal stamps don't show that the bytes are the same.
data Stamp { size: Int, modified: system.FileTime, changed: system.FileTime }

fn stamp_of(file: io.File) -> Stamp {
  details = file_details.metadata_of(file)
  Stamp { size: details.size, modified: details.modified, changed: details.changed }
}

pub data Message { start: Size, size: Size, name: Fingerprint }

// An open file, and the messages that it had when it was scanned. Mail may be delivered to it at
// any time. Any other change is a failure, since those may be only some of the mail, or a mix of
// two versions of it.
pub type MailboxFile { file: io.File, pub readonly messages: List<Message> }

// This can take long, so it calls `meanwhile` after each message.
pub fn scan<E>(path: Path, meanwhile: fn() fails E | io.Error | error.Error) -> MailboxFile {
  file = io.open(path)
  fail_unless_regular(file)
  before_scan = stamp_of(file)
  var messages = List<Message>(), end: Size = 0
  split(file, message => {
    messages.push(Message { start: end, size: message.size, name: fingerprint.of(message) })
    end += message.size
    meanwhile()
  })

  // A new stamp may only mean a delivery, so it takes another reading to tell. A push does one as
  // it ends, and doing one now too saves it from storing a partial version.
  scanned = MailboxFile { file, messages }
  if stamp_of(scanned.file) != before_scan {
    if end < before_scan.size { fail changed() }
    scanned.fail_unless_intact(meanwhile)
  }

  scanned
}

// A pipe or a device has no size, and would pass for an empty mailbox.
fn fail_unless_regular(file: io.File) {
  match file.stat().kind {
    :file => {}
    :folder => fail file.error(:is_folder)
    else => fail file.error(:invalid)
  }
}

pub fn MailboxFile.bytes_of(self, message: Message) -> List<u8> {
  claim if succeeds { fingerprint.names(message.name, result) }

  bytes = @file.read_exact(message.start, message.size) else fail changed()
  if fingerprint.of(bytes) != message.name { fail changed() }
  bytes
}

pub fn MailboxFile.fail_unless_intact<E>(self, meanwhile: fn() fails E | io.Error | error.Error) {
  // Whatever the file's size and time say, each message has been read again and compared.
  claim if succeeds {
    every message in @messages { MailboxFile.bytes_of(_, message) returned _ }
  }

  for _ in 0..max_checks {
    before = stamp_of(@file)
    for message in @messages {
      _ = @bytes_of(message)
      meanwhile()
    }

    // A write that delivered nothing may have led this reading to the same mix as the scan.
    after = stamp_of(@file)
    if after == before or after.size > before.size { return }
  }

  fail changed()
}

// A file that isn't in the mbox format is one message, as an .eml file is.
fn split<E>(file: io.File, visit: fn([u8]) fails E | io.Error | error.Error) {
  has_mark = file.read_exact(0, byte_order_mark.size) is some(top) and top == byte_order_mark
  mark_size: Size = if has_mark { byte_order_mark.size } else { 0 }
  var reader = mbox.Reader.new(), read_to = mark_size, start: Size = 0
  reader.max_message_bytes = max_message_size
  while start < file.size() {
    found = reader.next(() => file.next_at(edit read_to)) catch e {
      match e {
        mbox.FormatError(_) => none
        mbox.TooLargeError(_) => fail too_large()
        io.Error(failure) => fail failure
      }
    }

    // The reader has met the file's end, so what was delivered since is left for the next push.
    if found is none and start > 0 { return }
    end = if found is none { file.size() } else { mark_size + reader.offset() }
    if end - start > max_message_size { fail too_large() }
    visit(file.read_exact(start, end - start) else fail changed())
    start = end
  }
}

fn too_large() -> error.Error {
  error.other("a message is over {max_message_size >> 20} MiB")
}

fn changed() -> error.Error {
  error.other("the file changed as it was read, so push it again once it's not in use")
}
