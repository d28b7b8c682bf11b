// Parses the line that begins each request. README.md describes the protocol.
must only panic explicitly

import /share/fingerprint { Fingerprint }
import /share/limits { MailboxName, OutlineSize, PieceSize }
import ./state { MessageNumber }

pub type Request =
  | piece(Fingerprint, PieceSize)
  | offer(MailboxName, MessageNumber, OutlineSize)
  | end(MailboxName, Size)
  | status(MailboxName)
  | versions(MailboxName)
  | get(MailboxName, MessageNumber)

// Returns the token of the line that has to begin a connection.
pub fn parse_login(line: [u8]) -> Str? { (try line.utf8()).strip_prefix("LOGIN ") }

pub fn parse(line: [u8]) -> Request? {
  match (try line.utf8()).words().list() {
    ["PIECE", name, size] =>
      :piece(try fingerprint.parse(name), try PieceSize.of(try size.parse_digits(10)))
    ["OFFER", mailbox, number, size] => :offer(
      try MailboxName.of(mailbox),
      try MessageNumber.of(try number.parse_digits(10)),
      try OutlineSize.of(try size.parse_digits(10)),
    )
    ["END", mailbox, count] =>
      :end(try MailboxName.of(mailbox), try Size.of(try count.parse_digits(10)))
    ["STATUS", mailbox] => :status(try MailboxName.of(mailbox))
    ["VERSIONS", mailbox] => :versions(try MailboxName.of(mailbox))
    ["GET", mailbox, number] =>
      :get(try MailboxName.of(mailbox), try MessageNumber.of(try number.parse_digits(10)))
    else => none
  }
}
