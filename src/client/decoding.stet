// Cuts an encoded body into stretches that each hold one piece of the decoded content. The cuts
// depend only on that content, so every way of writing an attachment gives the same pieces.
import codec
import /share/limits { max_piece_size }
import /share/recipe { Encoding, Run }

// This is a multiple of three, so that a piece is a whole number of base64's groups.
pub const piece_size = 192 << 10
const characters_per_piece = piece_size / 3 * 4

// The first `size` bytes of a body hold `content`. There are no runs if that's too much text for a
// part, or if it holds nothing.
pub data Stretch { size: Size, content: List<u8>, runs: List<Run>? }

const standard = ascii_set_where(c => c.is_letter() or c.is_digit() or c == '+' or c == '/')
const url_safe = ascii_set_where(c => c.is_letter() or c.is_digit() or c == '-' or c == '_')
const padding_or_space = ascii_set("= \t\r\n")

// Mail should use the standard alphabet, but some programs use the one for URLs.
pub fn base64_alphabet(body: [u8]) -> Encoding {
  is_url_safe = body.count(c => c == '-' or c == '_') > body.count(c => c == '+' or c == '/')
  if is_url_safe { :base64_url } else { :base64 }
}

// The part of a base64 body that holds content. Whatever follows the padding doesn't, such as a
// footer that a mailing list added.
pub fn through_padding(body: [u8]) -> [u8] {
  body[..body.skip(body.find_or_end('='), padding_or_space)]
}

pub fn first_stretch(encoding: Encoding, body: [u8]) -> Stretch {
  match encoding {
    :base64 => first_base64_stretch(encoding, standard, body)
    :base64_url => first_base64_stretch(encoding, url_safe, body)
  }
}

// Passes over any character that isn't in the alphabet, as mail programs do.
fn first_base64_stretch(encoding: Encoding, alphabet: AsciiSet, body: [u8]) -> Stretch {
  var characters = List<u8>(), at = 0
  while at < body.size and characters.size < characters_per_piece {
    end = min(body.skip(at, alphabet), at + characters_per_piece - characters.size)
    characters.extend(body[at..end])
    at = end + body[end..].find_in_or_end(alphabet)
  }

  // One character alone is less than a byte, so it's left to the runs.
  if characters.size % 4 == 1 { characters.truncate(characters.size - 1) }
  content = codec.from_base64(characters) else panic("the characters are all in the alphabet")
  if content.is_empty() or at > max_piece_size { return Stretch { size: at, content, runs: none } }
  Stretch { size: at, runs: recipe.runs_between(encoding.plain_form(content), body[..at]), content }
}
