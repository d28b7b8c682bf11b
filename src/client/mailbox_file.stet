// Splits a mailbox file into messages. Each keeps its separator line, its quoting and the blank
// line after it, so that the messages add up to the file exactly.
import error
import io
import extra/mbox
import /share/limits { max_message_size }

// A file that isn't in the mbox format is one message, as an .eml file is.
pub fn each_message<E>(path: Path, visit: fn([u8]) fails E | io.Error | error.Error) {
  file = io.open(path)
  var reader = mbox.Reader.new(), read_to: Size = 0, start: Size = 0
  reader.max_message_bytes = max_message_size
  while start < file.size() {
    found = reader.next(() => file.next_at(edit read_to)) catch e {
      match e {
        mbox.FormatError(_) => none
        mbox.TooLargeError(_) => fail too_large()
        io.Error(failure) => fail failure
      }
    }

    end = if found is none { file.size() } else { reader.offset() }
    if end - start > max_message_size { fail too_large() }
    visit(
      file.read_exact(start, end - start) else fail error.other("the file shrank as it was read")
    )
    start = end
  }
}

fn too_large() -> error.Error {
  error.other("a message is over {max_message_size >> 20} MiB")
}
