// Reads the JSON that describes a server.
import json
import web
import ./form
import ./ledger
import ./quota { Names, Pair }

// `ask` is a path on the server. Without one, the quota is asked for by a HEAD.
pub data Profile {
  field: Text = ledger.default_field,
  token_header: Text? = none,
  ask: Url? = none,
  names: Names = Names {},
}

// The reason names the key at fault, and quotes nothing else, since the file may be the wrong one.
pub data Invalid { reason: Text }

pub fn parse(source: [u8]) -> Profile {
  not_object = Invalid { reason: "it isn't a JSON object" }
  options = json.Options { allow_duplicates: true, keep_deeper_raw: true }
  document = json.parse_with(source, options) catch _ { fail not_object }
  members = document.root().as_object() else fail not_object

  var profile = Profile {}, keys = Set<Text>()
  for member in members {
    if keys.has(member.name) { fail invalid(member, "is given twice") }
    keys.add(member.name)
    match member.name {
      "field" => profile.field = field_in(member)
      "token_header" => profile.token_header = token_header_in(member)
      "ask" => profile.ask = path_in(member)
      "files" => profile.names.files = pair_in(member)
      "bytes" => profile.names.bytes = pair_in(member)
      "requests" => profile.names.requests = pair_in(member)
      "reset" => profile.names.reset =
        header_name(member.value) else fail invalid(member, "has to be a header name")
      else => fail invalid(member, "isn't a known key")
    }
  }

  check_apart("files", profile.names.files, profile.names.reset)
  check_apart("bytes", profile.names.bytes, profile.names.reset)
  if profile.names.requests is some(pair) { check_apart("requests", pair, profile.names.reset) }
  profile
}

fn invalid(member: json.Member, fault: Str) -> Invalid {
  Invalid { reason: "`{member.name}` {fault}" }
}

fn field_in(member: json.Member) -> Text {
  if member.value.as_text() is some(name) and form.can_be_field(name) { return name }
  fail invalid(member, "has to be a name that a form can carry")
}

// The tool or its HTTP client writes these, or they change how a request is read.
const reserved_headers: List<Text> = [
  "accept-encoding", "connection", "content-encoding", "content-length", "content-type", "expect",
  "host", "idempotency-key", "keep-alive", "te", "trailer", "transfer-encoding", "upgrade",
  "user-agent",
]

fn token_header_in(member: json.Member) -> Text {
  if header_name(member.value) is some(name) and not reserved_headers.has(name.lower_ascii()) {
    return name
  }

  fail invalid(member, "has to be a header name that has no other use")
}

fn path_in(member: json.Member) -> Url {
  if member.value.as_text() is some(text)
      and not (text.has('#') or text.has(' '))
      and web.escape_reference(text) is some(escaped)
      and Url.inside("/", escaped) is some(path) {
    return path
  }

  fail invalid(member, "has to be a path that begins with one /")
}

const name_chars = ascii_set_where(c => c.is_letter() or c.is_digit() or "!#$%&'*+-.^_`|~".has(c))

fn header_name(value: json.Node) -> Text? {
  name = try value.as_text()
  if name.is_empty() or not name.bytes.all(c => name_chars.has(c)) { none } else { name }
}

fn pair_in(member: json.Member) -> Pair {
  if member.value.as_list() is some(items)
      and items.map(item => header_name(item)) is [some(remaining), some(limit)]
      and not remaining.equals_no_case_ascii(limit) {
    return Pair { remaining, limit, is_required: true }
  }

  fail invalid(member, "has to be two different header names, for what remains and for the limit")
}

fn check_apart(key: Str, pair: Pair, reset: Str) {
  if pair.remaining.equals_no_case_ascii(reset) or pair.limit.equals_no_case_ascii(reset) {
    fail Invalid { reason: "`{key}` and `reset` can't share a header" }
  }
}
