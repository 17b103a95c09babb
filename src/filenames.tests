test for_shutoff {
  "33"    => "shutoff-33.svg"
  "2/1"   => "shutoff-2%2F1.svg"
  "2%2F1" => "shutoff-2%252F1.svg"
  "Ü#4"   => "shutoff-Ü%234.svg"
}

// Letters that fold or combine into others, and pieces of escapes.
const lookalikes = "%2FfCc3sSſßeéÉ\u{301}iİı\u{307}σςⅰⅠᄀ\u{1161}가/\\:_-. "

// Many file systems ignore case, and how an accent was typed, just as the records do.
test "names that the records tell apart get files that differ in more than case" {
  letters = lookalikes.char_list().map(c => "{c}") + [""]
  var owners = Map<Text, Text>()
  for name in letters.flat_map(a => letters.flat_map(b => letters.map(c => "{a}{b}{c}"))) {
    owner = unicode.name_key(name)
    expect owners.get_or_insert(unicode.name_key(for_shutoff(name)), owner) == owner
  }
}
