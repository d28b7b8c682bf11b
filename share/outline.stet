// An outline describes a message without its content. As text, it's a line with the message's
// fingerprint, and then a line for each part: its size, its fingerprint and its recipe if it has
// one.
must only panic explicitly

import ./fingerprint { Fingerprint }
import ./limits { PieceSize, max_message_size, max_parts }
import ./recipe { Recipe }

// One stretch of a message. `size` and `written` describe its bytes as they stand in the message.
// A part with no recipe is literal, which means that those very bytes are stored.
pub data Part { size: PieceSize, written: Fingerprint, recipe: Recipe? = none }

// The message is its parts, one after another.
pub data Outline { message: Fingerprint, parts: List<Part> } where parts.size <= max_parts

// The piece that the server has to hold to restore this part.
pub fn Part.piece(self) -> Fingerprint { @recipe?.content else @written }

pub fn Part.as_literal(self) -> Part { Part { size: @size, written: @written } }

// What the part's recipe makes of a piece.
pub spec fn Part.text_from(self, piece: [u8]) -> [u8] {
  steps = @recipe else return piece
  recipe.written_by(steps.runs, steps.encoding.plain_of(piece))
}

// The recipe fits this piece, and makes a text of the right size and fingerprint from it.
pub spec fn Part.is_restored_by(self, piece: [u8]) -> Bool {
  text = @text_from(piece)
  fits = match @recipe {
    some(steps) => recipe.describes(steps.runs, steps.encoding.plain_of(piece), text)
    none => true
  }

  fits and text.size == @size and fingerprint.names(@written, text)
}

// Returns the part's bytes as they were written, or none if this piece doesn't give them.
pub fn Part.restore(self, take piece: List<u8>) -> List<u8>? {
  claim if result is some(bytes) { bytes.size == @size and fingerprint.of(bytes) == @written }
  claim (result is not none) == @is_restored_by(piece)
  claim if result is some(bytes) { bytes == @text_from(piece) }

  bytes = match @recipe {
    some(steps) => try recipe.apply(steps.runs, steps.encoding.plain_form(piece), @size)
    none => piece
  }

  if bytes.size != @size or fingerprint.of(bytes) != @written { return none }
  bytes
}

// The parts describe all of the text, in order, with no gap or overlap.
pub spec fn cover(parts: [Part], text: [u8]) -> Bool {
  last = parts.last() else return text.size == 0
  start = text.size - last.size
  start >= 0
    and fingerprint.names(last.written, text[start..])
    and cover(parts[..parts.size - 1], text[..start])
}

pub fn Outline.size(self) -> Int { @parts.sum(part => part.size) }

pub fn Outline.text(self) -> Text {
  var text = "{fingerprint.to_hex(@message)}\n"
  for part in @parts {
    text.add("{part.size} {fingerprint.to_hex(part.written)}")
    if part.recipe is some(steps) { text.add(" {steps.text()}") }
    text.add("\n")
  }

  text
}

// Returns none if the text isn't an outline, or describes more than the limits allow.
pub fn parse(bytes: [u8]) -> Outline? {
  var lines = (try (try bytes.utf8()).strip_suffix("\n")).split('\n')
  message = try fingerprint.parse(try lines.next())
  var parts = List<Part>()
  while lines.next() is some(line) {
    if parts.size == max_parts { return none }
    parts.push(try parse_part(line))
  }

  outline = Outline { message, parts }
  if outline.size() > max_message_size { return none }
  outline
}

fn parse_part(line: Str) -> Part? {
  (size, after_size) = line.cut(' ')
  (written, recipe_text) = (try after_size).cut(' ')
  var part = Part {
    size: try PieceSize.of(try size.parse_digits(10)),
    written: try fingerprint.parse(written),
  }

  if recipe_text is some(text) { part.recipe = try recipe.parse(text) }
  part
}
