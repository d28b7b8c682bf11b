// Speaks the server's protocol for a test.
import server/scenarios { write_bytes }
import /share/fingerprint
import ./setup { token_of }

// Sends bytes on the named connection, which stays open, and returns the reply, if there is one.
pub fn send(connection: Str, request: [u8]) -> Text {
  write_bytes(connection, request, 10s).bytes().utf8_lossy()
}

pub fn log_in(connection: Str, company: Str = "acme") {
  expect send(connection, "LOGIN {token_of(company)}\n") == "OK\n"
}

pub fn name_of(content: [u8]) -> Text { fingerprint.to_hex(fingerprint.of(content)) }

pub fn send_piece(connection: Str, content: [u8]) -> Text {
  send(connection, concat(["PIECE {name_of(content)} {content.size}\n", content]))
}

// The outline of a message that's made of these literal parts.
pub fn outline_of(parts: [Str]) -> Text {
  "{name_of(parts.join(""))}\n" + parts.map(part => "{part.size} {name_of(part)}\n").join("")
}

pub fn offer(connection: Str, number: Int, outline: Str, mailbox: Str = "ann") -> Text {
  send(connection, "OFFER {mailbox} {number} {outline.size}\n{outline}")
}

// Offers a message of one part to a series of ann's, after the held messages in `kept`.
pub fn offer_to(connection: Str, series: Int, number: Int, message: Str, kept: [u64] = []) -> Text {
  outline = outline_of([message])
  line = "OFFER ann {number} {outline.size} {series} {kept.size}\n"
  send(connection, concat([line, numbers_of(kept), outline]))
}

pub fn keep(connection: Str, series: Int, number: Int, kept: [u64], mailbox: Str = "ann") -> Text {
  send(connection, concat(["KEEP {mailbox} {number} {kept.size} {series}\n", numbers_of(kept)]))
}

fn numbers_of(kept: [u64]) -> List<u8> {
  var bytes = List<u8>()
  for number in kept { bytes.put_be64(number) }

  bytes
}

pub fn need(contents: [Str]) -> Text {
  "NEED {contents.size}\n" + contents.map(content => "{name_of(content)}\n").join("")
}

pub fn list_of(messages: [Str]) -> Text {
  lines = messages.map(message => "{message.size} {name_of(message)}\n")
  "MESSAGES {messages.size}\n{lines.join("")}"
}

pub fn store_pieces(connection: Str, contents: [Str]) {
  for content in contents { expect send_piece(connection, content) == "STORED\n" }
}

// Makes a whole mailbox of these messages, which get the held numbers from 1 on.
pub fn fill(connection: Str, mailbox: Str, messages: [Str]) {
  store_pieces(connection, messages)
  for i, message in messages {
    expect offer(connection, i + 1, outline_of([message]), mailbox) == "CONFIRMED\n"
  }

  expect send(connection, "END {mailbox} {messages.size}\n") == "OK\n"
}

pub fn download_of(message: Str) -> Text { "MESSAGE {message.size} {name_of(message)}\n{message}" }
