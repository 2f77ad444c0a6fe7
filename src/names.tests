pub fn name(text: Str) -> Name { parse(text.bytes) else panic("a test's names are valid") }

test "a name prints as it was written" {
  text = each("a", "UP123456", "31-80-6650_123-4", "x".repeat(20))
  expect "{name(text)}" == text
}

test "a name is one plain word that fits in a page" {
  expect parse(each("", "-a", "a b", "é", "a\u{0}", "x".repeat(21)).bytes) is none
}

test "names sort as their texts do" {
  expect name("A") < name("A1") and name("A10") < name("A2") and name("Z") < name("a")
}
