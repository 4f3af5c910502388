import system { FakeDisk }

with Fs, Disk, FileInfo, FileControl = FakeDisk.new()

fn opened(contents: [u8], url: Str = "https://archive.example/in") -> Token {
  Fs.files["key"] = contents
  open("key", none, url)
}

test "white space around a token is dropped" {
  Fs.files["key"] = each("!s3cret~", " \t!s3cret~\r\n\n", "\u{c}!s3cret~\u{a0}").bytes
  expect read("key") == "!s3cret~"
}

test "anything else is a bad token" {
  contents = each("", " \n", "two words", "s3cret\nX-Other: 1\n", "sécret", "a\u{7f}", "a\u{0}")
  reason = "it has to hold one token, of visible ASCII characters"
  expect opened(contents) fails Invalid { reason }
  expect opened([0xff]) fails Invalid { reason }
}

test "a token has to fit in a header" {
  _ = opened("x".repeat(16_377))
  expect opened("x".repeat(16_378)) fails Invalid { reason: "the token is too long for a header" }
}

test "a token only goes over https, or to this machine" {
  for url in ["HTTPS://a.example", "http://LocalHost:9/x", "http://127.0.0.1", "http://[::1]:9"] {
    expect opened("s3cret", url).auth.is_for(url)
  }

  host =
    each("a.example", "127.0.0.2", "localhost.evil", "localhost@evil", "evil/localhost", "[::]")
  expect opened("s3cret", "http://{host}/in?https://") fails Invalid { .. }
}

// Returns what's shown of a body, if the HTTP client only reads as much as it's asked for.
fn hidden(used: [Str], body: Str, max_shown: Size = 100) -> Text {
  token = Token { ..opened("unused"), used: used.map(text => "{text}") }
  token.hide_in(body.bytes.first_items(token.bytes_needed(max_shown)), max_shown).utf8_lossy()
}

test "each quote of a used token is hidden" {
  expect hidden(["old", "new"], "old, newnew and ol") == "[token], [token][token] and ol"
  expect hidden(["abc", "abcdef", "efg"], "abcdef abcdefg") == "[token] [token]"
  expect hidden(["t"], "at t") == "a[token] [token]"
}

test "a token is hidden with JSON's or a URL's escapes too" {
  quote = each(`a/b+%41"\=`, `a\/b\u002B%41\"\\\u003d`, `a%2Fb%2b%2541%22%5C%3D`)
  expect hidden([`a/b+%41"\=`], "<{quote}>") == "<[token]>"
}

test "a long token doesn't crowd out the rest of a reason" {
  long = "ey" + "J".repeat(2000)
  expect hidden([long], "key {long} may not store this") == "key [token] may not store this"
}

test "no part of a token is shown, wherever the body is cut" (gaps: List<u8>, max_shown: u8) {
  long = "S" + "3".repeat(40) + "T"
  body = gaps.map(gap => ".".repeat(gap / 8) + if gap % 2 == 0 { long } else { "OLD" }).join("")
  shown = hidden(["OLD", long], body, max_shown)
  expect shown.replace("[token]", "").bytes.all(c => c == '.')
  expect body.replace(long, "[token]").replace("OLD", "[token]").starts_with(shown)
  expect shown.size < Int(max_shown) + 7
}

test "only a valid token that hasn't had a 401 is taken up" {
  var token = opened("first")
  Fs.files["key"] = "second\n".bytes
  token.renew()
  expect not token.is_refused

  if each(false, true) {
    Fs.files["key"] = each("first", " second ", "", "two words").bytes
  } else {
    io.remove("key")
  }

  token.renew()
  expect token.is_refused and token.used == ["first", "second"]
}
