// Parses the line that begins each request. README.md describes the protocol.
must only panic explicitly

import /share/fingerprint { Fingerprint }
import /share/limits { KeptCount, MailboxName, OutlineSize, PieceSize }
import ./state { Number }

pub type Request =
  | open(MailboxName)
  | piece(Fingerprint, PieceSize)
  | offer(Place, OutlineSize, KeptCount)  // The kept messages come just before this one.
  | keep(first: Place, KeptCount)
  | end(mailbox: MailboxName, series: Number, count: Size)
  | status(MailboxName)
  | versions(MailboxName)
  | list(MailboxName, version: Number)
  | held(MailboxName)
  | get(Place)
  | rename(from: MailboxName, to: MailboxName)

// Which message a request means.
pub data Place { mailbox: MailboxName, series: Number, number: Number }

// Returns the token of the line that has to begin a connection.
pub fn parse_login(line: [u8]) -> Str? { (try line.utf8()).strip_prefix("LOGIN ") }

// `own` is the name that the connection has given to OPEN, which it may do just once.
pub fn parse(line: [u8], own: MailboxName?) -> Request? {
  var words = (try line.utf8()).words().list()

  // A client from before there were versions names no series, and means the first.
  if words is ["END" | "GET", _, _] { words.push("1") }
  if words is ["OFFER", _, _, _] { words.extend(["1", "0"]) }
  match words {
    ["OPEN", mailbox] if own is none => :open(try MailboxName.of(mailbox))
    ["PIECE", name, size] =>
      :piece(try fingerprint.parse(name), try PieceSize.of(try size.parse_digits(10)))
    ["OFFER", mailbox, number, size, series, count] => {
      place = try parse_place(mailbox, series, number)
      kept = try KeptCount.of(try count.parse_digits(10))
      if kept >= place.number { return none }
      :offer(place, try OutlineSize.of(try size.parse_digits(10)), kept)
    }
    ["KEEP", mailbox, number, count, series] => {
      first = try parse_place(mailbox, series, number)
      kept = try KeptCount.of(try count.parse_digits(10))
      if kept > Int.max_value() - first.number { return none }
      :keep(first, kept)
    }
    ["END", mailbox, count, series] => :end(
      try MailboxName.of(mailbox),
      try parse_number(series),
      try Size.of(try count.parse_digits(10)),
    )
    ["STATUS", mailbox] => :status(try MailboxName.of(mailbox))
    ["VERSIONS"] => :versions(try own)
    ["VERSIONS", mailbox] => :versions(try MailboxName.of(mailbox))
    ["LIST", mailbox, version] => :list(try MailboxName.of(mailbox), try parse_number(version))
    ["HELD", mailbox] => :held(try MailboxName.of(mailbox))
    ["GET", mailbox, number, series] => :get(try parse_place(mailbox, series, number))
    ["RENAME", from, to] => :rename(try MailboxName.of(from), try MailboxName.of(to))
    else => none
  }
}

fn parse_place(mailbox: Str, series: Str, number: Str) -> Place? {
  Place {
    mailbox: try MailboxName.of(mailbox),
    series: try parse_number(series),
    number: try parse_number(number),
  }
}

fn parse_number(word: [u8]) -> Number? { Number.of(try word.parse_digits(10)) }

// Reads the 8-byte numbers of the outlines to keep. Returns none if one can't be an outline's.
pub fn parse_kept(bytes: [u8]) -> List<Number>? {
  var numbers = List<Number>()
  for field in bytes.chunks(8) { numbers.push(try Number.of(try Int.of(try field.be64(0)))) }

  numbers
}
