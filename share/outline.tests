const name = "ab".repeat(32)

test "an outline reads back from its text" (outline: Outline) {
  expect parse(outline.text()) == outline
}

test "a malformed outline is refused" {
  expect parse("{name}\n5 {name}\n") is not none
  expect parse(each("", "\n", name, "{name}\n\n", "{name}\n5 {name}")) is none
  part = each("5", "0 {name}", "-1 {name}", "1048577 {name}", "5 ab", "5 {name} x")
  expect parse("{name}\n{part}\n") is none
}

test "an outline may reach the limits, and not pass them" {
  full = "{name}\n" + each("1048576 {name}\n".repeat(256), "1 {name}\n".repeat(32_768))
  expect parse(full) is not none
  expect parse(full + "1 {name}\n") is none
}
