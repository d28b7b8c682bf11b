// Parses the line that begins each request. README.md describes the protocol.
import /share/fingerprint { Fingerprint }
import /share/limits { PieceSize }

pub type Request = piece(Fingerprint, PieceSize)

// Returns the token of the line that has to begin a connection.
pub fn parse_login(line: [u8]) -> Str? { (try line.utf8()).strip_prefix("LOGIN ") }

pub fn parse(line: [u8]) -> Request? {
  match (try line.utf8()).words().list() {
    ["PIECE", name, size] =>
      :piece(try fingerprint.parse(name), try PieceSize.of(try size.parse_digits(10)))
    else => none
  }
}
