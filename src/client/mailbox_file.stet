// Splits a mailbox file into messages. Each keeps its separator line, its quoting and the blank
// line after it, so that the messages add up to the file exactly.
import error
import io
import sha256
import extra/mbox
import /share/limits { max_message_size }

// Some editors put this at the top of a file.
pub const byte_order_mark = "\u{feff}"

// Mail may be delivered to the file meanwhile. After any other change this fails, since what was
// visited may be only some of the mail, or a mix of two versions of it.
pub fn each_message<E>(path: Path, visit: fn([u8]) fails E | io.Error | error.Error) {
  file = io.open(path)
  first_size = file.size()
  var visited = sha256.Sha256.new(), visited_size: Size = 0
  file.fail_if_changed(() => split(file, message => {
    visited.add(message)
    visited_size += message.size
    visit(message)
  })) catch io.Error { reason: :changed, .. } {
    var present = sha256.Sha256.new()
    file.read_with(max_bytes: visited_size, chunk => present.add(chunk))
    if visited_size < first_size or present.digest() != visited.digest() { fail changed() }
  }
}

// A file that isn't in the mbox format is one message, as an .eml file is.
fn split<E>(file: io.File, visit: fn([u8]) fails E | io.Error | error.Error) {
  has_mark = file.read_exact(0, byte_order_mark.size) is some(top) and top == byte_order_mark
  mark_size: Size = if has_mark { byte_order_mark.size } else { 0 }
  var reader = mbox.Reader.new(), read_to = mark_size, start: Size = 0
  reader.max_message_bytes = max_message_size
  while start < file.size() {
    found = reader.next(() => file.next_at(edit read_to)) catch e {
      match e {
        mbox.FormatError(_) => none
        mbox.TooLargeError(_) => fail too_large()
        io.Error(failure) => fail failure
      }
    }

    // The reader has met the file's end, so what was delivered since is left for the next push.
    if found is none and start > 0 { return }
    end = if found is none { file.size() } else { mark_size + reader.offset() }
    if end - start > max_message_size { fail too_large() }
    visit(file.read_exact(start, end - start) else fail changed())
    start = end
  }
}

fn too_large() -> error.Error {
  error.other("a message is over {max_message_size >> 20} MiB")
}

fn changed() -> error.Error {
  error.other("the file changed as it was read, so push it again once it's not in use")
}
