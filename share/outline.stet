// An outline describes a message without its content. As text, it's a line with the message's
// fingerprint, and then a line for each part: its size and its fingerprint.
import ./fingerprint { Fingerprint }
import ./limits { PieceSize, max_message_size, max_parts }

// One stretch of a message. `size` and `written` describe its bytes as they stand in the message.
pub data Part { size: PieceSize, written: Fingerprint }

// The message is its parts, one after another.
pub data Outline { message: Fingerprint, parts: List<Part> }

// The piece that the server has to hold to restore this part.
pub fn Part.piece(self) -> Fingerprint { @written }

pub fn Outline.size(self) -> Int { @parts.sum(part => part.size) }

pub fn Outline.text(self) -> Text {
  var text = "{fingerprint.to_hex(@message)}\n"
  for part in @parts { text.add("{part.size} {fingerprint.to_hex(part.written)}\n") }

  text
}

// Returns none if the text isn't an outline, or describes more than the limits allow.
pub fn parse(bytes: [u8]) -> Outline? {
  var lines = (try (try bytes.utf8()).strip_suffix("\n")).split('\n')
  message = try fingerprint.parse(try lines.next())
  var parts = List<Part>()
  while lines.next() is some(line) {
    if parts.size == max_parts { return none }
    parts.push(try parse_part(line))
  }

  outline = Outline { message, parts }
  if outline.size() > max_message_size { return none }
  outline
}

fn parse_part(line: Str) -> Part? {
  var words = line.split(' ')
  size = try PieceSize.of(try (try words.next()).parse_digits(10))
  written = try fingerprint.parse(try words.next())
  if words.next() is not none { return none }
  Part { size, written }
}
