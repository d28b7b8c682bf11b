// Cuts an encoded body into stretches that each hold one piece of the decoded content. The cuts
// depend only on that content, so every way of writing an attachment gives the same pieces.
import codec
import /share/limits { max_piece_size }
import /share/recipe { Encoding, Run }

// This is a multiple of three, so that a piece is a whole number of base64's groups.
pub const piece_size = 192 << 10
const characters_per_piece = piece_size / 3 * 4

// The first `size` bytes of a body hold `content`. There are no runs if that's too much text for a
// part, or if it holds nothing.
pub data Stretch { size: Size, content: List<u8>, runs: List<Run>? }

const standard = ascii_set_where(c => c.is_letter() or c.is_digit() or c == '+' or c == '/')
const url_safe = ascii_set_where(c => c.is_letter() or c.is_digit() or c == '-' or c == '_')
const blank = ascii_set(" \t")
const padding_or_space = ascii_set("= \t\r\n")

// Mail should use the standard alphabet, but some programs use the one for URLs.
pub fn base64_alphabet(body: [u8]) -> Encoding {
  is_url_safe = body.count(c => c == '-' or c == '_') > body.count(c => c == '+' or c == '/')
  if is_url_safe { :base64_url } else { :base64 }
}

// The part of a base64 body that holds content. Whatever follows the padding doesn't, such as a
// footer that a mailing list added.
pub fn through_padding(body: [u8]) -> [u8] {
  body[..body.skip(body.find_or_end('='), padding_or_space)]
}

spec fn Stretch.begins(self, body: [u8], encoding: Encoding) -> Bool {
  @size <= body.size
    and if @runs is some(runs) {
      recipe.describes(runs, encoding.plain_of(@content), body[..@size])
    }
}

pub fn first_stretch(encoding: Encoding, body: [u8]) -> Stretch {
  // Whatever the body holds, the runs turn the content back into exactly the stretch's text.
  claim result.begins(body, encoding)

  match encoding {
    :base64 => first_base64_stretch(encoding, standard, body)
    :base64_url => first_base64_stretch(encoding, url_safe, body)
    :quoted_printable => first_quoted_stretch(body)
  }
}

// Passes over any character that isn't in the alphabet, as mail programs do.
fn first_base64_stretch(encoding: Encoding, alphabet: AsciiSet, body: [u8]) -> Stretch {
  var characters = List<u8>(), at = 0
  while at < body.size and characters.size < characters_per_piece {
    end = min(body.skip(at, alphabet), at + characters_per_piece - characters.size)
    characters.extend(body[at..end])
    at = end + body[end..].find_in_or_end(alphabet)
  }

  // One character alone is less than a byte, so it's left to the runs.
  if characters.size % 4 == 1 { characters.truncate(characters.size - 1) }
  content = codec.from_base64(characters) else panic("the characters are all in the alphabet")
  if content.is_empty() or at > max_piece_size { return Stretch { size: at, content, runs: none } }
  Stretch { size: at, runs: recipe.runs_between(encoding.plain_form(content), body[..at]), content }
}

// Each token that isn't written as the plain form has it, such as a soft line break or an escaped
// space, ends a step of the recipe.
fn first_quoted_stretch(body: [u8]) -> Stretch {
  claim result.begins(body, :quoted_printable)

  var content = List<u8>(), runs = List<Run>(), plain = List<u8>(), kept = 0, at = 0
  while at < body.size {
    // The runs describe all but the last `kept` bytes, which are the same in both forms.
    spec whole = Encoding.quoted_printable.plain_of(content)

    invariant 0 <= kept <= at <= body.size and kept <= whole.size
    invariant recipe.describes(runs, whole[..whole.size - kept], body[..at - kept])
    invariant whole[whole.size - kept..] == body[at - kept..at]

    (size, decoded) = first_quoted_token(body[at..])
    if decoded is not none and content.size == piece_size { break }
    if at + size > max_piece_size { return Stretch { size: at + size, content, runs: none } }

    plain.clear()
    if decoded is some(byte) {
      content.push(byte)
      recipe.add_quoted(edit plain, byte)
    }

    prove Encoding.quoted_printable.plain_of(content) == whole + plain
    token = body[at..at + size]
    at += size
    if token == plain {
      kept += size
    } else {
      proof recipe.rest_is_ignored(
        runs,
        whole[..whole.size - kept],
        whole[whole.size - kept..] + plain,
      )
      recipe.add_step(edit runs, kept, plain.size, token)
      kept = 0
    }
  }

  if content.is_empty() { return Stretch { size: at, content, runs: none } }
  spec whole = Encoding.quoted_printable.plain_of(content)
  proof recipe.rest_is_ignored(runs, whole[..whole.size - kept], whole[whole.size - kept..])
  if kept > 0 { recipe.add_step(edit runs, kept, 0, []) }
  Stretch { size: at, content, runs }
}

// Returns the token's size and the byte that it stands for, which is none for a soft line break.
fn first_quoted_token(text: [u8]) -> (Size, u8?) {
  if text[0] != '=' { return (1, text[0]) }
  if text.get(1)?.to_digit(16) is some(high) and text.get(2)?.to_digit(16) is some(low) {
    return (3, u8(high * 16 + low))
  }

  end = text.skip(1, blank)
  if end == text.size { return (end, none) }
  if text[end..].starts_with("\n") { return (end + 1, none) }
  if text[end..].starts_with("\r\n") { return (end + 2, none) }
  (1, '=')  // A stray one stands for itself.
}
