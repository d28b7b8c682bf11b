import codec
import /share/samples { base64_lines, in_mbox, mail_with, noise, wrapped }

// Returns the pieces that a server would store, after checking that they restore the message with
// no recipe going wrong, and that each part could also be sent literally.
fn pieces_of(message: [u8]) -> List<List<u8>> {
  outlined = Outlined(message)
  received = outline.parse(outlined.outline.text()) else panic("the outline is refused")
  var pieces = List<List<u8>>(), restored = List<u8>()
  for part in received.parts {
    piece = outlined.piece(part.piece()) else panic("a piece is missing")
    expect fingerprint.of(piece) == part.piece() and piece.size <= part.size
    bytes = part.restore(piece) else panic("a recipe is wrong")
    expect outlined.piece(part.written) == bytes
    restored.extend(bytes)
    pieces.push(piece)
  }

  expect restored == message and received.message == fingerprint.of(message)
  pieces
}

// Writes 25 bytes to a line, and escapes only those that it has to.
fn quoted_lines(content: [u8]) -> List<u8> {
  var text = List<u8>()
  for i, byte in content {
    if i > 0 and i % 25 == 0 { text.extend("=\r\n") }
    if byte is '!'..='<' | '>'..='~' {
      text.push(byte)
    } else {
      text.extend("={codec.hex([byte]).upper_ascii()}")
    }
  }

  text
}

test "any width and line ending gives the same piece" {
  deck = noise(each(900, 901, 902))
  body = base64_lines(deck, each(1, 64, 73, 76, 5_000), each("\n", "\r\n", " \r\n", "\r\r\n"))
  expect pieces_of(mail_with(body)).has(deck)
}

test "oddities give the same piece" {
  deck = noise(900) + ['A']
  stem = codec.base64(deck[..900])
  body = each(
    concat([stem, "QQ"]),                            // no padding
    concat([stem, "QQ=\n=\n\n\n"]),                  // padding over two lines
    concat([stem, "QQ====="]),                       // too much padding
    concat([stem, "QR=="]),                          // spare bits that are set
    concat([stem, "QQ==\n-- \nThe slides list\n"]),  // a footer
    concat(["\n\n", stem[..7], "\n", stem[7..99], "!*\r\n\t", stem[99..], "QQ=="]),
    wrapped(codec.base64_url(deck), 60, "\n"),
  )
  expect pieces_of(mail_with(body)).has(deck)
}

test "quoted-printable gives the same piece, with its own oddities" {
  rows = "name,price\r\n".repeat(60)
  ending =
    each("caf=C3=A9 =3D 2 ", "caf=c3=a9 = 2=20", "c=\naf=C3= \t\r\n=A9 =3D 2 =", "café = =32 ")
  message = mail_with("{rows}{ending}", encoding: "quoted-printable")
  expect pieces_of(message).has(concat([rows, "café = 2 "]))
}

test "an attachment is found wherever it stands" {
  deck = noise(900)
  mail = mail_with(base64_lines(deck))
  message = each(
    in_mbox(mail),
    concat(["Content-Type: message/rfc822\n\n", mail]),
    in_mbox(concat(["Content-Type: message/rfc822\n\n>", in_mbox(mail)])),
    concat(["Content-Transfer-Encoding: BASE64\n\n", base64_lines(deck)]),
    mail_with(deck, encoding: "binary"),
    concat([
      "Content-Type: application/pdf\nContent-Transfer-Encoding: quoted-printable\n\n",
      quoted_lines(deck),
    ]),
  )
  expect pieces_of(message).has(deck)
}

test "an attachment gives the same piece in each encoding, however it's labeled" {
  deck = noise(900)
  label = each(
    "Content-Type: {each("application/pdf", "image/svg+xml", "text/csv", "TEXT/Calendar")}",
    "Content-Type: text/plain; name=a.txt",
    "Content-Type: text/html\nContent-Disposition: inline; filename=a.html",
    "Content-Disposition: {each("attachment", "Attachment; size=900", "attachment; filename=..")}",
  )
  (encoding, body) = each(
    ("base64", base64_lines(deck)),
    ("quoted-printable", quoted_lines(deck)),
    ("binary", copy deck),
  )
  expect pieces_of(concat(["{label}\nContent-Transfer-Encoding: {encoding}\n\n", body])).has(deck)
}

// The encoding of a forwarded message or a multipart says whether there are parts inside it.
test "an encoding's name counts however its field is written, on a part or on what holds it" {
  deck = noise(900)
  field = each(
    "Content-Transfer-Encoding:",
    "content-transfer-encoding: ",
    "CONTENT-TRANSFER-ENCODING:\r\n\t",
  )
  (before, after) = each(("", ""), (`"`, `"`), (`"`, `" (a comment)`))
  (kind, name, body) = each(
    ("application/pdf", each("base64", "Base64"), base64_lines(deck)),
    ("application/pdf", "Quoted-Printable", quoted_lines(deck)),
    ("application/pdf", "binary", copy deck),
    ("message/rfc822", each("7bit", "8BIT", "binary"), mail_with(base64_lines(deck))),
    (
      "multipart/mixed; boundary=b",
      "7bit",
      concat(["--b\n", mail_with(base64_lines(deck)), "--b--"]),
    ),
  )
  part = concat(["{field}{before}{name}{after}\r\nContent-Type: {kind}\r\n\r\n", body])
  expect pieces_of(each(part, concat(["Content-Type: message/rfc822\n\n", part]))).has(deck)
}

test "a message's own text gets no recipe" {
  label = each("Subject: x", "Content-Type: text/html", "Content-Disposition: inline")
  message =
    concat(["{label}\nContent-Transfer-Encoding: quoted-printable\n\n", quoted_lines(noise(900))])
  expect pieces_of(message).join([]) == message
}

// What can happen to a message on its way. Storing it adds a separator line, and quotes the others.
type Handling = stored | exported | forwarded | digested
type Journey = List<Handling> where it.size <= 8

fn quoted_for_mbox(mail: [u8]) -> List<u8> {
  lines = mail.split('\n').map(line => {
    concat([if line[line.skip(0, ">")..].starts_with("From ") { ">" } else { "" }, line])
  })

  lines.join("\n")
}

test "an attachment is found however often it's been stored and forwarded" (journey: Journey) {
  deck = noise(900)
  var mail = mail_with(base64_lines(deck))
  for i, handling in journey {
    mail = match handling {
      :stored => in_mbox(quoted_for_mbox(mail))
      :exported => quoted_for_mbox(in_mbox(mail))
      :forwarded => concat(["Content-Type: message/rfc822\n\n", mail])
      :digested => concat([
        "Content-Type: multipart/digest; boundary=d{i}\n\n--d{i}\n\n",
        mail,
        "\n--d{i}--\n",
      ])
    }
  }

  expect pieces_of(mail).has(deck)
}

test "a long attachment is cut at the same places however it's written" {
  deck = noise(piece_size + each(0, 1, 1_000))
  message = each(
    mail_with(base64_lines(deck)),
    mail_with(base64_lines(deck, 64, "\n")),
    mail_with(deck, encoding: "binary"),
    mail_with(quoted_lines(deck), encoding: "quoted-printable"),
  )
  pieces = pieces_of(message)
  for chunk in deck.chunks(piece_size) { expect pieces.has(copy chunk) }
}

test "a body that no short recipe describes is literal" {
  body = each(
    noise(3_000).filter(c => c != '='),
    List.filled(600, u8('!')),
    concat(["QUJD", " ".repeat(1 << 20)]),
  )
  message = mail_with(body)
  expect pieces_of(message).join([]) == message
}

type Scrap = group | letter | padding | line_break | junk(u8) | boundary | long_line

test "any mix of scraps is restored" (scraps: List<Scrap>) {
  var body = base64_lines(noise(402))
  for scrap in scraps {
    match scrap {
      :group => body.extend("QUJD")
      :letter => body.push('z')
      :padding => body.push('=')
      :line_break => body.push('\n')
      :junk(byte) => body.push(byte)
      :boundary => body.extend("\n--cut\nContent-Transfer-Encoding: base64\n\n")
      :long_line => body.extend("ab-_".repeat(150))
    }
  }

  _ = pieces_of(mail_with(body, encoding: each("base64", "quoted-printable")))
}

test "bytes that aren't mail are restored" (bytes: List<u8>) {
  _ = pieces_of(concat([each("", "From "), bytes]))
}

test "quoted-printable that holds nothing, or is too long for a part, is literal" {
  message =
    mail_with(each("=\n".repeat(300), "a=" + " ".repeat(1 << 20)), encoding: "quoted-printable")
  expect pieces_of(message).join([]) == message
}
