import system { FakeDisk }

with Fs, Disk, FileInfo, FileControl = FakeDisk.new()

fn opened(contents: [u8], url: Str = "https://archive.example/in") -> Token {
  Fs.files["key"] = contents
  open("key", none, url)
}

test "white space around a token is dropped" {
  Fs.files["key"] = each("!s3cret~", " \t!s3cret~\r\n\n", "\u{c}!s3cret~\u{a0}").bytes
  expect read("key") == "!s3cret~"
}

test "anything else is a bad token" {
  contents = each("", " \n", "two words", "s3cret\nX-Other: 1\n", "sécret", "a\u{7f}", "a\u{0}")
  reason = "it has to hold one token, of visible ASCII characters"
  expect opened(contents) fails Invalid { reason }
  expect opened([0xff]) fails Invalid { reason }
}

test "a token has to fit in a header" {
  _ = opened("x".repeat(16_377))
  expect opened("x".repeat(16_378)) fails Invalid { reason: "the token is too long for a header" }
}

test "a token only goes over https, or to this machine" {
  for url in ["HTTPS://a.example", "http://LocalHost:9/x", "http://127.0.0.1", "http://[::1]:9"] {
    expect opened("s3cret", url).auth.is_for(url)
  }

  host =
    each("a.example", "127.0.0.2", "localhost.evil", "localhost@evil", "evil/localhost", "[::]")
  expect opened("s3cret", "http://{host}/in?https://") fails Invalid { .. }
}
