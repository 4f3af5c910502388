// The token that signs requests in. No other module sees its text.
import io
import unicode
import web

// The reason never quotes the file.
pub data Invalid { reason: Text }

// The HTTP client sends `auth` to the origin that it was made for, and to no other.
pub type Token { pub readonly auth: web.Auth }

// Reads the token for the server at `url`. With a `header`, it goes there bare.
pub fn open(path: Path, header: Text?, url: Str) -> Token {
  claim if succeeds { is_private(url) }

  if not is_private(url) {
    fail Invalid { reason: "it needs https://, unless the host is localhost, 127.0.0.1 or [::1]" }
  }

  Token { auth: credential(read(path), header, url) }
}

// Whether what's sent to this address is hidden from the network.
fn is_private(url: Str) -> Bool {
  parts = Url.raw_parts(url) else return false
  parts.scheme?.lower_ascii() == "https"
    or parts.host?.lower_ascii() is some("localhost" | "127.0.0.1" | "[::1]")
}

fn read(path: Path) -> Text {
  bytes = io.read(path) catch e { fail Invalid { reason: e.unquoted() } }
  contents = bytes.utf8_lossy()
  text = unicode.trim(contents)
  if text.is_empty() or not text.bytes.all(c => c is '!'..='~') {
    fail Invalid { reason: "it has to hold one token, of visible ASCII characters" }
  }

  text
}

fn credential(text: Str, header: Text?, url: Str) -> web.Auth {
  value = if header is none { "Bearer {text}" } else { "{text}" }
  web.any_auth(header else "authorization", value, url)
    else fail Invalid { reason: "the token is too long for a header" }
}
