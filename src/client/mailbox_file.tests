import system { FakeDisk }

with Fs, Disk, FileInfo, FileControl = FakeDisk.new()

fn messages_of(file: Str) -> List<List<u8>> {
  io.save("mail", file)
  var messages = List<List<u8>>()
  each_message("mail", message => messages.push(copy message))
  messages
}

// None of these begins a message.
table Line | text: Str {
  blank    | ""
  header   | "Subject: x"
  prose    | "From here on"
  quoted   | ">From ann@example.com Mon Mar  1 09:00:00 2027"
  indented | " From -"
}

const separator = "From ann@example.com Mon Mar  1 09:00:00 2027"

test "a file is split at its separator lines, and nowhere else" (bodies: List<List<Line>>) {
  ending = each("\n", "\r\n")
  messages = bodies.map(lines => {
    "{separator}{ending}" + lines.map(line => "{line.text}{ending}").join("")
  })

  expect messages_of(messages.join("")) == messages.map(message => copy message.bytes)
}

type Scrap = line(Line) | separator | length(u8) | line_feed | carriage_return

test "any file's messages add up to it" (scraps: List<Scrap>) {
  var file = each("", "\n", "{separator}\n")
  for scrap in scraps {
    file.add(match scrap {
      :line(line) => line.text
      :separator => "\n{separator}"
      :length(size) => "Content-Length: {size}\n\n"
      :line_feed => "\n"
      :carriage_return => "\r"
    })
  }

  messages = messages_of(file)
  expect messages.join([]) == file.bytes and messages.all(message => not message.is_empty())
}

test "a file that's emptied as it's read doesn't pass for a shorter mailbox" {
  io.save("mail", "{separator}\nSubject: x\n\n".repeat(3))
  expect each_message("mail", _ => io.open_to_write("mail").resize(0)) fails error.Error { .. }
}
