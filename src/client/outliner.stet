// Works out a message's outline. Any bytes have one, since whatever isn't understood is literal.
import /share/fingerprint { Fingerprint }
import /share/limits { PieceSize }
import /share/outline { Outline, Part }
import /share/recipe { Encoding, Recipe }
import ./bodies { Body }
import ./decoding { Stretch, piece_size }

// A smaller body stays in the text around it, since its own part would cost about as much.
const min_body_size = 512

// The room for all of a message's recipes. It leaves enough of an outline for the most parts that a
// message can have.
const max_recipes_size = limits.max_outline_size / 2

type Source = written(start: Size, end: Size) | decoded(List<u8>)

// A message's outline, with every piece that the server might ask for.
pub type Outlined {
  message: [u8],
  pub readonly outline: Outline,
  sources: Map<Fingerprint, Source> = Map(),
  done: Size = 0,  // how much of the message the parts cover so far
  recipes_size: Int = 0,
}
  claim @done <= @message.size and outline.cover(@outline.parts, @message[..@done])
  // Each part can be sent as its piece, or else literally.
  claim every part in @outline.parts { @sources.has(part.piece()) and @sources.has(part.written) }
  claim every name, source in @sources { gives(source, @message, name) }
  claim every method {
    @message == old @message and @outline.message == old @outline.message
  }

spec fn gives(source: Source, message: [u8], name: Fingerprint) -> Bool {
  match source {
    :written(start, end) =>
      start <= end <= message.size and fingerprint.names(name, message[start..end])
    :decoded(content) => fingerprint.names(name, content)
  }
}

pub fn Outlined.new(message: [u8]) -> Outlined {
  // The outline is of this very message, and leaves none of it out.
  claim fingerprint.names(result.outline.message, message)
  claim outline.cover(result.outline.parts, message)

  var outlined = Outlined {
    message,
    outline: Outline { message: fingerprint.of(message), parts: [] },
  }

  for body in bodies.find(message) { outlined.add_body(body) }

  outlined.add_literal_to(message.size)
  outlined
}

pub fn Outlined.piece(self, name: Fingerprint) -> List<u8>? {
  // Whichever form of a part the server asks for, the client has bytes with that fingerprint.
  claim every part in @outline.parts {
    if name == part.piece() or name == part.written { result is not none }
  }

  claim if result is some(bytes) { fingerprint.names(name, bytes) }

  match try @sources.get(name) {
    :written(start, end) => copy @message[start..end]
    :decoded(content) => content
  }
}

fn Outlined.add_body(edit self, body: Body) {
  if body.end - body.start < min_body_size { return }
  @add_literal_to(body.start)
  text = @message[body.start..body.end]
  match body.form {
    :base64 => {
      encoded = decoding.through_padding(text)
      @add_encoded(decoding.base64_alphabet(encoded), encoded)
    }
    :quoted_printable => @add_encoded(:quoted_printable, text)
    :literal => @add_literal_to(body.end)
  }
}

fn Outlined.add_encoded(edit self, encoding: Encoding, body: [u8]) {
  var at = 0
  while at < body.size {
    stretch = decoding.first_stretch(encoding, body[at..])
    at += stretch.size
    @add_stretch(encoding, stretch)
  }
}

fn Outlined.add_stretch(edit self, encoding: Encoding, stretch: Stretch) {
  end = @done + stretch.size
  runs = stretch.runs else return @add_literal_to(end)
  steps = Recipe { encoding, content: fingerprint.of(stretch.content), runs }

  // A recipe is sent and stored for every copy, so a long one would save too little.
  recipe_size = steps.text().size
  if recipe_size > min(max(stretch.size / 2, min_body_size), max_recipes_size - @recipes_size) {
    return @add_literal_to(end)
  }

  @recipes_size += recipe_size
  @sources[steps.content] = :decoded(stretch.content)
  @add_part(stretch.size, steps)
}

// Cuts where decoded content is cut, so that an unencoded attachment shares an encoded one's
// pieces.
fn Outlined.add_literal_to(edit self, end: Size) {
  while @done < end { @add_part(min(end - @done, piece_size), none) }
}

fn Outlined.add_part(edit self, size: PieceSize, take steps: Recipe?) {
  proved require if steps is some(given) { @sources.has(given.content) }

  written = fingerprint.of(@message[@done..@done + size])
  @sources[written] = :written(@done, @done + size)
  @outline.parts.push(Part { size, written, recipe: steps })
  @done += size
}
