// Builds mail for the tests.
import codec
import random

// The same seed gives the same bytes.
pub fn noise(size: Size, seed: u64 = 1) -> List<u8> {
  var rng = random.new(seed)
  List.filled_by(size, _ => u8(rng.below(256)))
}

pub fn wrapped(text: [u8], width: Int, ending: Str) -> List<u8> {
  var lines = List<u8>()
  for line in text.chunks(width) {
    lines.extend(line)
    lines.extend(ending)
  }

  lines
}

pub fn base64_lines(content: [u8], width: Int = 76, ending: Str = "\r\n") -> List<u8> {
  wrapped(codec.base64(content), width, ending)
}

// A message with a short note, and then an attachment whose text is `body`.
pub fn mail_with(body: [u8], encoding: Str = "base64") -> List<u8> {
  concat([
    "Subject: Slides\r\nContent-Type: multipart/mixed; boundary=cut\r\n\r\n",
    "--cut\r\n\r\nHere they are.\r\n",
    "--cut\r\nContent-Type: application/pdf; name=a.pdf\r\nContent-Transfer-Encoding: {encoding}\r\n\r\n",
    body,
    "\r\n--cut--\r\n",
  ])
}

// A message as it stands in an mbox file.
pub fn in_mbox(message: [u8]) -> List<u8> {
  concat(["From ann@example.com Mon Mar  1 09:00:00 2027\n", message, "\n"])
}

// A message of 1,000 bytes for each letter.
pub fn mailbox_of(letters: Str) -> List<u8> {
  bodies = letters.char_list().map(letter => "{letter}".repeat(940))
  bodies.map(body => in_mbox("Subject: x\n\n{body}\n")).join([])
}
