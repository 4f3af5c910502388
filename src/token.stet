// The token that signs requests in. No other module sees its text.
import io
import unicode
import web

// The reason never quotes the file.
pub data Invalid { reason: Text }

// The HTTP client sends `auth` to the origin that it was made for, and to no other. `used` has
// each token that the run has had. All but the last have had a 401, and with `is_refused`, all
// have.
pub type Token {
  path: Path,
  header: Text?,
  url: Text,
  pub readonly auth: web.Auth,
  used: List<Text>,
  pub readonly is_refused: Bool = false,
}

// Reads the token for the server at `url`. With a `header`, it goes there bare.
pub fn open(path: Path, header: Text?, url: Str) -> Token {
  claim if succeeds { is_private(url) }

  if not is_private(url) {
    fail Invalid { reason: "it needs https://, unless the host is localhost, 127.0.0.1 or [::1]" }
  }

  text = read(path)
  Token { path, header, url, auth: credential(text, header, url), used: [text] }
}

// After a 401, takes the file's token if that's a valid one that hasn't had one.
pub fn Token.renew(edit self) {
  claim @url == old @url and @header == old @header
  claim if @is_refused {
    @used == old @used and identical(@auth, old @auth)
  } else {
    last read returned text
      and not (old @used).has(text)
      and @used == old @used + [text]
      and any credential(given, _, _) returned made { given == text and identical(@auth, made) }
  }

  @is_refused = true
  text = read(@path) catch _ { return }
  if @used.has(text) { return }
  @auth = credential(text, @header, @url) catch _ { return }
  @used.push(text)
  @is_refused = false
}

// Whether what's sent to this address is hidden from the network.
fn is_private(url: Str) -> Bool {
  parts = Url.raw_parts(url) else return false
  parts.scheme?.lower_ascii() == "https"
    or parts.host?.lower_ascii() is some("localhost" | "127.0.0.1" | "[::1]")
}

fn read(path: Path) -> Text {
  bytes = io.read(path) catch e { fail Invalid { reason: e.unquoted() } }
  contents = bytes.utf8_lossy()
  text = unicode.trim(contents)
  if text.is_empty() or not text.bytes.all(c => c is '!'..='~') {
    fail Invalid { reason: "it has to hold one token, of visible ASCII characters" }
  }

  text
}

fn credential(text: Str, header: Text?, url: Str) -> web.Auth {
  value = if header is none { "Bearer {text}" } else { "{text}" }
  web.any_auth(header else "authorization", value, url)
    else fail Invalid { reason: "the token is too long for a header" }
}

// Returns how much of a reply's body `hide_in` needs. That's more than it shows, since hiding makes
// room for more, and a quote that was cut off couldn't be recognized.
pub fn Token.bytes_needed(self, max_shown: Size) -> Int { max_shown + 2 * @longest_quote() }

// JSON may take six bytes for a character.
fn Token.longest_quote(self) -> Int { 6 * (@used.map(text => text.size).max() else 0) }

// Returns the start of a reply's body, with [token] in place of each quote of a used token.
pub fn Token.hide_in(self, body: [u8], max_shown: Size) -> List<u8> {
  var shown = List<u8>(), hidden_until = 0
  for at, byte in body.first_items(@bytes_needed(max_shown) - @longest_quote()) {
    if shown.size >= max_shown { break }

    // Quotes may overlap, so each place is tried, even inside another.
    sizes = @used.flat_map(text => Spelling.all.filter_map(way => way.quote_size(text, body[at..])))
    if at >= hidden_until {
      if sizes.is_empty() { shown.push(byte) } else { shown.extend("[token]") }
    }

    hidden_until = max(hidden_until, at + (sizes.max() else 0))
  }

  shown
}

// Many tokens have a /, a + or an =, which a server may escape.
type Spelling = plain | json | url

// Returns how many bytes the text takes, if `bytes` begins with it.
fn Spelling.quote_size(self, text: Str, bytes: [u8]) -> Int? {
  var at = 0
  for wanted in text.bytes {
    (code, size) = try @first_char(bytes[at..])
    if code != wanted { return none }
    at += size
  }

  at
}

// Returns the first character's code, and how many bytes it takes.
fn Spelling.first_char(self, bytes: [u8]) -> (Int, Int)? {
  match bytes {
    ['\\', 'u', _, _, _, _, ..] if self is :json => (try bytes[2..6].parse_digits(16), 6)
    ['\\', '"' | '/' | '\\', ..] if self is :json => (bytes[1], 2)
    ['%', _, _, ..] if self is :url => (try bytes[1..3].parse_digits(16), 3)
    else => (try bytes.first(), 1)
  }
}
