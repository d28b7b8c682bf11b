// A recipe says how to turn decoded content back into the text that a message had for it. The
// content is encoded with no wrapping or padding, which is called its plain form. Runs then put
// back what the mail program added: line breaks, padding and any oddities.
must only panic explicitly

import codec
import ./fingerprint { Fingerprint }
import ./limits { PieceSize, max_piece_size }

const hex_digits = "0123456789ABCDEF"
const unpadded = codec.Base64Options { url: false, padded: false }

pub type Encoding = base64 | base64_url | quoted_printable

pub type Length = Int where 0 <= it <= max_piece_size
pub type Count = Int where 1 <= it <= max_piece_size

// Does this `count` times: copies `keep` bytes of the plain form, passes over the next `drop`, and
// writes `insert`. So one run describes any number of lines that are wrapped alike.
pub data Run { count: Count, keep: Length, drop: Length, insert: List<u8> }

// `content` is the fingerprint of the decoded bytes, which is the same however they were written.
pub data Recipe { encoding: Encoding, content: Fingerprint, runs: List<Run> }

// The plain forms, for claims. Stored recipes rely on them, so they can never change.
pub spec fn Encoding.plain_of(self, content: [u8]) -> [u8] {
  match self {
    :base64 => codec.base64_encoded(content, codec.Base64Options { url: false, padded: false })
    :base64_url => codec.base64_encoded(content, codec.Base64Options { url: true, padded: false })
    :quoted_printable => content.flat_map(byte => quoted(byte))
  }
}

pub spec fn quoted(byte: u8) -> [u8] {
  if byte is ' '..='<' | '>'..='~' | '\t' | '\r' | '\n' { return [byte] }
  ['=', "0123456789ABCDEF"[byte / 16], "0123456789ABCDEF"[byte % 16]]
}

pub fn Encoding.plain_form(self, content: [u8]) -> List<u8> {
  claim result == @plain_of(content)

  match self {
    :base64 => codec.base64_with(content, unpadded).into_bytes()
    :base64_url => codec.base64_url(content).into_bytes()
    :quoted_printable => {
      var plain = List<u8>()
      for byte in content { add_quoted(edit plain, byte) }

      plain
    }
  }
}

// Adds a byte's plain form in quoted-printable. Stored recipes rely on this, so it can never
// change.
pub fn add_quoted(edit out: List<u8>, byte: u8) {
  claim out == old out + quoted(byte)

  if byte != '=' and byte is ' '..='~' | '\t' | '\r' | '\n' {
    out.push(byte)
  } else {
    out.extend(['=', hex_digits[byte >> 4], hex_digits[byte & 15]])
  }
}

// ## Following a recipe

// How much of the plain form the runs use.
pub spec fn used_by(runs: [Run]) -> Int {
  claim result >= 0

  last = runs.last() else return 0
  used_by(runs[..runs.size - 1]) + last.count * (last.keep + last.drop)
}

// What `count` steps write, if the first of them begins at `at`.
spec fn repeated(plain: [u8], at: Int, count: Int, keep: Int, drop: Int, insert: [u8]) -> [u8] {
  claim if at >= 0
      and count >= 0
      and keep >= 0
      and drop >= 0
      and at + count * (keep + drop) <= plain.size {
    result.size == count * (keep + insert.size)
  }

  if count <= 0 { return [] }
  start = at + (count - 1) * (keep + drop)
  kept = if 0 <= start <= start + keep <= plain.size { plain[start..start + keep] } else { [] }
  repeated(plain, at, count - 1, keep, drop, insert) + kept + insert
}

// What the runs write.
pub spec fn written_by(runs: [Run], plain: [u8]) -> [u8] {
  last = runs.last() else return []
  earlier = runs[..runs.size - 1]
  written_by(earlier, plain)
    + repeated(plain, used_by(earlier), last.count, last.keep, last.drop, last.insert)
}

// The runs turn the whole of `plain` into `written`, and each of their steps writes something.
pub spec fn describes(runs: [Run], plain: [u8], written: [u8]) -> Bool {
  written_by(runs, plain) == written and used_by(runs) == plain.size and all_write(runs)
}

spec fn all_write(runs: [Run]) -> Bool {
  every run in runs { run.keep + run.insert.size > 0 }
}

proof fn first_runs_do_less(runs: [Run], plain: [u8], count: Int) {
  require 0 <= count <= runs.size
  claim used_by(runs[..count]) <= used_by(runs)
  claim written_by(runs[..count], plain).size <= written_by(runs, plain).size

  if count < runs.size { first_runs_do_less(runs[..runs.size - 1], plain, count) }
}

// Returns none unless the runs use up the plain form and write exactly `size` bytes. Each run is
// measured before it's followed, so a hostile one can't make more work than that.
pub fn apply(runs: [Run], plain: [u8], size: PieceSize) -> List<u8>? {
  claim never panics
  claim if result is some(bytes) { describes(runs, plain, bytes) and bytes.size == size }
  claim if describes(runs, plain, written_by(runs, plain))
      and written_by(runs, plain).size == size {
    result is not none
  }

  var written = List<u8>(), at = 0
  written.reserve(size)
  for done, run in runs {
    invariant at == used_by(runs[..done]) and written == written_by(runs[..done], plain)

    proof first_runs_do_less(runs, plain, done + 1)
    step = run.keep + run.insert.size
    if step == 0 or step > (size - written.size) / run.count { return none }
    if run.count * (run.keep + run.drop) > plain.size - at { return none }
    spec before = written
    spec start = at
    for i in 0..run.count {
      invariant at == start + i * (run.keep + run.drop) and written.size == before.size + i * step
      invariant written == before + repeated(plain, start, i, run.keep, run.drop, run.insert)

      written.extend(plain[at..at + run.keep])
      written.extend(run.insert)
      at += run.keep + run.drop
    }
  }

  if at != plain.size or written.size != size { return none }
  written
}

// ## Making a recipe

// Returns runs that turn `plain` into `written`. They're few if `written` is `plain` with a regular
// pattern of other characters among it, as wrapped base64 is.
pub fn runs_between(plain: [u8], written: [u8]) -> List<Run> {
  require plain.size <= max_piece_size, 1 <= written.size <= max_piece_size
  claim describes(result, plain, written)

  var runs = List<Run>(), used = 0, at = 0
  while at < written.size {
    // The runs so far write the text so far, and the last step drops what's left of the plain form.
    invariant written_by(runs, plain) == written[..at] and all_write(runs)
    invariant used_by(runs) == if at == written.size { plain.size } else { used }

    start = at
    spec first_used = used
    while at < written.size and used < plain.size and written[at] == plain[used] {
      invariant written[start..at] == plain[first_used..used]

      at += 1
      used += 1
    }

    kept_end = at
    while at < written.size and (used == plain.size or written[at] != plain[used]) { at += 1 }

    drop = if at == written.size { plain.size - used } else { 0 }
    add_step(edit runs, kept_end - start, drop, written[kept_end..at])
  }

  runs
}

// However a text was wrapped, following the runs that were made for it gives back every byte.
pub proof fn runs_restore_their_text(plain: [u8], written: [u8]) {
  require plain.size <= max_piece_size, 1 <= written.size <= max_piece_size
  claim apply(runs_between(plain, written), plain, written.size) is some(bytes) and bytes == written
}

// Runs don't look past the part of the plain form that they use.
pub proof fn rest_is_ignored(runs: [Run], plain: [u8], rest: [u8]) {
  require used_by(runs) <= plain.size
  claim written_by(runs, plain + rest) == written_by(runs, plain)

  last = runs.last() else return
  earlier = runs[..runs.size - 1]
  rest_is_ignored(earlier, plain, rest)
  steps_ignore_rest(plain, rest, used_by(earlier), last.count, last.keep, last.drop, last.insert)
}

proof fn steps_ignore_rest(
  plain: [u8],
  rest: [u8],
  at: Int,
  count: Int,
  keep: Length,
  drop: Length,
  insert: [u8],
) {
  require at >= 0, count >= 0, at + count * (keep + drop) <= plain.size
  claim repeated(plain + rest, at, count, keep, drop, insert)
    == repeated(plain, at, count, keep, drop, insert)

  if count > 0 {
    steps_ignore_rest(plain, rest, at, count - 1, keep, drop, insert)
  }
}

// Adds one step, as a repeat of the last run if it can be.
pub fn add_step(edit runs: List<Run>, keep: Length, drop: Length, insert: [u8]) {
  claim used_by(runs) == used_by(old runs) + keep + drop
  claim if all_write(old runs) and keep + insert.size > 0 { all_write(runs) }
  claim every plain: List<u8> {
    written_by(runs, plain)
      == written_by(old runs, plain) + repeated(plain, used_by(old runs), 1, keep, drop, insert)
  }

  if runs.last() is some(last)
      and last.keep == keep
      and last.drop == drop
      and last.insert == insert
      and last.count < max_piece_size {
    runs[runs.size - 1].count += 1
  } else {
    runs.push(Run { count: 1, keep, drop, insert: copy insert })
  }
}

// ## As text

// The encoding, the content's fingerprint, and a word for each run, with what it inserts in hex:
//     base64 9f86…0a08 52,76,0,0d0a 1,30,0,3d3d
pub fn Recipe.text(self) -> Text {
  var text = "{@encoding.name} {fingerprint.to_hex(@content)}"
  for run in @runs {
    text.add(" {run.count},{run.keep},{run.drop},{codec.hex(run.insert)}")
  }

  text
}

pub fn parse(text: Str) -> Recipe? {
  var words = text.split(' ')
  encoding = try Encoding.from_name(try words.next())
  content = try fingerprint.parse(try words.next())
  var runs = List<Run>()
  while words.next() is some(word) { runs.push(try parse_run(word)) }

  Recipe { encoding, content, runs }
}

fn parse_run(word: Str) -> Run? {
  var fields = word.split(',')
  run = Run {
    count: try Count.of(try (try fields.next()).parse_digits(10)),
    keep: try Length.of(try (try fields.next()).parse_digits(10)),
    drop: try Length.of(try (try fields.next()).parse_digits(10)),
    insert: try codec.from_hex(try fields.next()),
  }

  if fields.next() is not none { return none }
  run
}
