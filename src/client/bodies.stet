// Finds the bodies in a message, which may be attachments, and says how to read each one.
import extra/mime
import ./mailbox_file { byte_order_mark }

pub type Form = base64 | quoted_printable | literal
pub data Body { start: Size, end: Size, form: Form }

// Returns them in the message's order.
pub fn find(message: [u8]) -> List<Body> {
  (start, end) = mail_within(message)
  mail = copy_for_parser(message[start..end])

  // Malformed MIME can only hide attachments, which are then sent literally, so its problems don't
  // matter here.
  (root, _) = mime.parse(mail, mime.Limits {})
  var found = List<Body>()
  add_bodies(edit found, root, start)
  found
}

// Returns where the mail starts and ends, without the blank lines that an mbox file has around it.
// One before the header would hide the attachments, and one after the body would count as content.
fn mail_within(message: [u8]) -> (Size, Size) {
  mail = (message.strip_prefix(byte_order_mark) else message).trim_start()
  if not mail.starts_with("From ") { return (0, message.size) }
  blank_line = if mail.ends_with("\n\r\n") { 2 } else if mail.ends_with("\n\n") { 1 } else { 0 }
  (message.size - mail.size, message.size - blank_line)
}

// Returns a copy without the oddities that would hide attachments from the parser. Every byte keeps
// its position, so what the parser finds in the copy is at the same place in the mail.
fn copy_for_parser(mail: [u8]) -> List<u8> {
  var readable = copy mail, start = 0, is_in_encoding = false
  while start < mail.size {
    end = start + mail[start..].find_or_end('\n')
    line = mail[start..end]
    is_in_encoding = begins_encoding_field(line) or (is_in_encoding and mail[start] is ' ' | '\t')
    if is_in_encoding {
      blank_quotes(edit readable[start..end])
    } else {
      turn_separator_into_field(edit readable[start..end])
    }

    start = end + 1
  }

  readable
}

fn begins_encoding_field(line: [u8]) -> Bool {
  field = "Content-Transfer-Encoding"
  line.first_items(field.size).equals_no_case_ascii(field)
}

// The parser doesn't know an encoding's name in double quotes. It has to see the name itself, since
// it doesn't look inside a forwarded message whose encoding is unknown.
fn blank_quotes(edit line: [u8]) {
  for edit byte in line {
    if byte == '"' { byte = ' ' }
  }
}

// A message, even an attached one, may begin with a separator line from each mailbox that it's been
// in, quoted or not. Those would hide its header, unless a colon follows their `From`.
fn turn_separator_into_field(edit line: [u8]) {
  at = line.skip(0, ">")
  if line[at..].starts_with("From ") { line[at + "From".size] = ':' }
}

// The part's positions count from `offset`.
fn add_bodies(edit found: List<Body>, part: mime.Part, offset: Size) {
  for inner in part.parts { add_bodies(edit found, inner, offset) }

  if not part.parts.is_empty() { return }
  found.push(Body {
    start: offset + part.body_start,
    end: offset + part.end,
    form: form_of(part.headers),
  })
}

fn form_of(headers: mime.Headers) -> Form {
  match headers.transfer_encoding() {
    :base64 => :base64
    // A message's own text is rarely repeated in another wrapping, so it isn't worth a recipe.
    :quoted_printable if not is_own_text(headers) => :quoted_printable
    :identity | :quoted_printable | :uuencode | :unknown => :literal
  }
}

fn is_own_text(headers: mime.Headers) -> Bool {
  (disposition, _) = (headers.get_text("content-disposition") else "").cut(';')
  headers.content_type() is "text/plain" | "text/html"
    and headers.file_name() is none
    and not disposition.trim().equals_no_case_ascii("attachment")
}
