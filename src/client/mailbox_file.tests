import file_details
import system { FakeDisk }
import tasks

with Fs, Disk, FileInfo, FileControl = FakeDisk.new()

fn messages_of(file: Str) -> List<List<u8>> {
  io.save("mail", file)
  read_mail(_ => {})
}

// Reads the file as a push does. It takes a step each time that it reads a message, and calls
// `after_step` with the count so far.
fn read_mail(after_step: fn(Int) fails io.Error | error.Error) -> List<List<u8>> {
  var steps = 0
  file = scan("mail", () => {
    steps += 1
    after_step(steps)
  })

  var messages = List<List<u8>>()
  for message in file.messages {
    messages.push(file.bytes_of(message))
    steps += 1
    after_step(steps)
  }

  file.fail_unless_intact(() => {
    steps += 1
    after_step(steps)
  })

  messages
}

// None of these begins a message.
table Line | text: Str {
  blank    | ""
  header   | "Subject: x"
  prose    | "From here on"
  quoted   | ">From ann@example.com Mon Mar  1 09:00:00 2027"
  indented | " From -"
}

const separator = "From ann@example.com Mon Mar  1 09:00:00 2027"

test "a file is split at its separator lines, and nowhere else" (bodies: List<List<Line>>) {
  ending = each("\n", "\r\n")
  messages = bodies.map(lines => {
    "{separator}{ending}" + lines.map(line => "{line.text}{ending}").join("")
  })

  expect messages_of(messages.join("")) == messages.map(message => copy message.bytes)
}

test "a file whose separator lines aren't of a form that README.md lists is one message" {
  (rest, count) = each(
    (each("MAILER-DAEMON Mon Mar  1 09:00 PST 1999", "ann@example.com", "-", "- x", ""), 2),
    (each("MAILER-DAEMON Mon Mar  1 09:00 PST 99", "MAILER-DAEMON", "ann Mon Mar  1 2027"), 1),
  )
  expect messages_of("From {rest}\nSubject: x\n\n".repeat(2)).size == count
}

test "what can't be seen at the top of a file goes with its first message" (blank_lines: u8) {
  top = each("", "\u{feff}") + each("\n", "\r\n", " \t\n").repeat(blank_lines)
  message = "{separator}\nSubject: x\n\n"
  expect messages_of(top + message + message) == [concat([top, message]), concat([message])]
}

type Scrap = line(Line) | separator | length(u8) | line_feed | carriage_return

test "any file's messages add up to it" (scraps: List<Scrap>) {
  var file = each("", "\u{feff}") + each("", "\n", "{separator}\n")
  for scrap in scraps {
    file.add(match scrap {
      :line(line) => line.text
      :separator => "\n{separator}"
      :length(size) => "Content-Length: {size}\n\n"
      :line_feed => "\n"
      :carriage_return => "\r"
    })
  }

  messages = messages_of(file)
  expect messages.join([]) == file.bytes and messages.all(message => not message.is_empty())
}

test "a file that's emptied as it's read doesn't pass for a shorter mailbox" {
  io.save("mail", "{separator}\nSubject: x\n\n".repeat(3))
  expect read_mail(_ => io.open_to_write("mail").resize(0)) fails error.Error { .. }
}

// What a mail program may do to a file, at a place that's given in sixteenths of it.
type Place = Int where 0 <= it < 16
type Change = deliver | cut(Place) | overwrite(Place) | insert(Place)

fn change_file(change: Change) {
  _ = tasks.sleep(1s)  // so that the file's time changes
  file = io.open_to_write("mail")
  contents = file.read_all()
  match change {
    :deliver => file.write_at(contents.size, "{separator}\nSubject: new\n\n")
    :cut(place) => file.resize(contents.size * place / 16)
    :overwrite(place) => file.write_at(contents.size * place / 16, "*")
    :insert(place) => {
      at = contents.size * place / 16
      file.write_at(at, concat(["Status: RO\n", contents[at..]]))
    }
  }
}

fn keeping_time(change: fn() fails io.Error) {
  before = file_details.metadata_of(io.open("mail"))
  change()
  file_details.set_times("mail", before.modified, before.accessed)
}

test "a changing file is refused, unless all its mail was read and is still there" (
  change: Change,
) {
  original = "{separator}\nSubject: x\n\n".repeat(3)
  io.save("mail", original)
  (changes_after, keeps_time) = (each(1..=6), each(false, true))
  messages = read_mail(step => {
    if step != changes_after { return }
    if keeps_time { keeping_time(() => change_file(change)) } else { change_file(change) }
  }) catch _ {
    expect change is not :deliver
    return
  }

  visited = messages.join([])
  expect visited.size >= original.size and io.read("mail").starts_with(visited)
}

// Edits that keep in step with the readings make every one of them see the same mix.
test "a file that's edited back and forth is refused, unless what was read is a state that it had" {
  states = ["0000", "0001"].map(flags => "{separator}\nX-Mozilla-Status: {flags}\n\n".repeat(3))
  turns = [each(0, 1), each(0, 1), each(0, 1)]
  io.save("mail", states[turns[0]])
  messages = read_mail(step => {
    if turns[step % 3] == turns[(step - 1) % 3] { return }
    _ = tasks.sleep(1s)
    keeping_time(() => io.open_to_write("mail").write_at(0, states[turns[step % 3]]))
  }) catch _ {
    expect turns.has(0) and turns.has(1)
    return
  }

  expect states.any(state => state.bytes == messages.join([]))
}

// Otherwise the next push would take them for other messages.
test "mail that's delivered during a push is split as it will be next time" {
  io.save("mail", "{separator}\nSubject: x\n\n".repeat(3))
  (changes_after, deliveries) = (each(1..=6), each(1..=3))
  messages = read_mail(step => {
    if step == changes_after {
      for _ in 0..deliveries { change_file(:deliver) }
    }
  })

  next_time = messages_of(io.read("mail").utf8_lossy())
  expect messages.size >= 3 and messages == next_time.first_items(messages.size)
}
