import system

fn matches(pattern: Str, name: Str) -> Bool { Patterns([pattern]).cover(name) }

test "a pattern is matched against a whole name, in its case" {
  expect matches("a.txt", "a.txt")
  for pattern in ["A.TXT", "a", "txt", "a.txt?", "?a.txt"] { expect not matches(pattern, "a.txt") }
}

test "a * matches any characters or none, and a ? matches one" {
  for name in ["a.tmp", ".tmp", ".a.tmp", "a.tmp.tmp", "\n.tmp"] { expect matches("*.tmp", name) }
  for name in ["Icon\r", "Icon.", "Iconé", "Icon📷"] { expect matches("Icon?", name) }
  expect matches("Icon?", system.decode_file_name(concat(["Icon", [0xff]])))
  expect not matches("Icon?", "Icon") and not matches("Icon??", "Iconé")
}

test "a * never takes a part of a character" {
  expect not matches(each("*??", "??*", "*??*", "?*?", "*?*?*"), each("é", "€", "📷"))
}

test "everything else stands for itself" {
  name = each("[ab]", "[", `{a,b}`, `\a`, `a\`, `\\`, "!a", "-a")
  expect matches(name, name) and not matches(name, "a") and not matches(name, `\`)
  expect matches(`a\*`, `a\b`) and not matches(`a\*`, "a*")
}

test "a path is covered if any pattern matches any of its names" {
  patterns = Patterns([".Trashes", "a*z"])
  for path in [".Trashes", "box/.Trashes", "box/.Trashes/501/b", "box/abcz"] {
    expect patterns.cover(path)
  }

  for path in ["box", "a/z", "old.Trashes/b"] { expect not patterns.cover(path) }
  expect not Patterns([]).cover(".Trashes")
}

// README.md's rule for a pattern, applied a character at a time.
fn model_matches(pattern: [Char], name: [Char]) -> Bool {
  first = pattern.first() else return name.is_empty()
  if first == '*' {
    return model_matches(pattern[1..], name)
      or (not name.is_empty() and model_matches(pattern, name[1..]))
  }

  name.first() is some(char)
    and (first == '?' or first == char)
    and model_matches(pattern[1..], name[1..])
}

// Returns each text of up to `max_size` of these characters.
fn all_texts(chars: Str, max_size: Int) -> List<Text> {
  if max_size == 0 { return [""] }
  shorter = all_texts(chars, max_size - 1)
  var texts: List<Text> = [""]
  for char in chars.chars { texts.append(shorter.map(rest => "{char}{rest}")) }
  texts
}

test "every short pattern matches just the names that a plain model does" {
  names = all_texts(`a€*\`, 3)
  for pattern in all_texts(`a€*?\`, 5) {
    for name in names {
      expect matches(pattern, name) == model_matches(pattern.char_list(), name.char_list())
    }
  }
}
