// The last four are the longest emoji of their kinds.
const characters: List<Text> = [
  "w",
  "ё",
  "猫",
  "𠮷",
  "स्त्री",
  "🦔",
  "👍🏽",
  "🇫🇷",
  "1️⃣",
  "👨‍👩‍👧‍👦",
  "🏃🏿‍♀️‍➡️",
  "🏴\u{e0067}\u{e0062}\u{e0077}\u{e006c}\u{e0073}\u{e007f}",
  "👩🏻‍❤️‍💋‍👨🏼",
]

test "a name holds 20 characters of any kind, and no more" {
  character = characters[each(0..characters.size)]
  expect fitted(character.repeat(20)) == character.repeat(20)
  expect fitted(character.repeat(21)) == character.repeat(20)
}

test "a letter under a pile of accents is left out, if a link has no room for it" {
  expect fitted("ab" + "\u{301}".repeat(200)) == "a"
}

test "a blank name is shown by its place" {
  expect shown(each("", "  ", "\u{3000}\u{200b}"), 1) == "secret 2"
  expect shown(" ёжик 🦔 ", 1) == "ёжик 🦔" and shown("❤️", 0) == "❤️"
}

test "a name is read as it was spelled" (letters: List<Char>) {
  name = fitted(characters[each(0..characters.size)] + Text.from_chars(letters))
  spelling = spelled(name) + [digits.end]
  var reader = Reader(spelling)
  expect read(edit reader) == name and reader.rest.is_empty()
}
