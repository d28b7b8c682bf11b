fn run(count: Count, keep: Length, insert: Str, drop: Length = 0) -> Run {
  Run { count, keep, drop, insert: copy insert.bytes }
}

test "lines that are wrapped alike take one run, and the padding another" {
  content = List.filled_by(1_000, i => u8(i % 251))
  written = codec.base64_wrapped(content)
  plain = Encoding.base64.plain_form(content)
  runs = runs_between(plain, written)
  expect runs == [run(17, 76, "\r\n"), run(1, 42, "==\r\n")]
  expect apply(runs, plain, written.size) == written.into_bytes()
}

test "a last character with spare bits set replaces the usual one" {
  expect runs_between(Encoding.base64.plain_form("A"), "QR==") == [run(1, 1, "R==", drop: 1)]
}

// With so few letters, the two texts often match in part.
type Letter = u8 where 'a' <= it <= 'c'
type Letters = List<Letter> where 1 <= it.size <= 60

test "the runs between any two texts turn one into the other" (from: Letters, to: Letters) {
  plain: List<u8> = from.map(letter => u8(letter))
  written: List<u8> = to.map(letter => u8(letter))
  expect apply(runs_between(plain, written), plain, written.size) == written
}

test "runs have to use up the plain form, and write just the promised size" {
  expect apply([run(2, 2, "\n")], "abcd", 6) == concat(["ab\ncd\n"])
  expect apply([run(2, 2, "\n")], "abcd", each(5, 7)) is none
  expect apply([run(2, 2, "\n")], each("abc", "abcde"), 6) is none
  expect apply([run(max_piece_size, 0, each("", "x")), run(1, 4, "")], "abcd", 4) is none
}

test "a recipe reads back from its text" (recipe: Recipe) { expect parse(recipe.text()) == recipe }

test "a malformed recipe is refused" {
  name = "ab".repeat(32)
  expect parse("base64 {name} 2,76,0,0d0a")?.runs == [run(2, 76, "\r\n")]
  expect parse(each("", "base64", "rot13 {name}", "base64 ab")) is none
  word = each("", "0,1,0,", "1,1,0", "1,1,0,a", "1,1,0,,", "1,-1,0,", "1,1,1048577,")
  expect parse("base64 {name} {word}") is none
}

test "the plain forms, which stored recipes rely on" {
  content: [u8] = [0xfb, 0xff, '=', ' ', '~', '\t', '\r', '\n', 0x7f, 0]
  expect Encoding.base64.plain_form(content) == "+/89IH4JDQp/AA"
  expect Encoding.base64_url.plain_form(content) == "-_89IH4JDQp_AA"
  expect Encoding.quoted_printable.plain_form(content) == "=FB=FF=3D ~\t\r\n=7F=00"
}
