fn fault_in(source: Str) -> Text? {
  _ = parse(source) catch e { return e.reason }
  none
}

test "a key that's left out keeps its default" {
  expect parse("\{}") == Profile {}
  expect parse(`{"bytes": ["Left", "Most"], "reset": "When"}`).names
    == Names { bytes: Pair { remaining: "Left", limit: "Most", is_required: true }, reset: "When" }
}

test "anything but a JSON object is refused, and isn't quoted" {
  expect fault_in(each("", "s3cret", `"s3cret"`, "[]", "null", `{"reset": s3cret}`, "\{} \{}"))
    == "it isn't a JSON object"
}

test "a key that's unknown or repeated is named" {
  expect fault_in(`{"Reset": "s3cret"}`) == "`Reset` isn't a known key"
  expect fault_in(`{"reset": "A", "reset": "B"}`) == "`reset` is given twice"
}

test "a reset has to be a header name that no count has" {
  value = each("null", "5", `""`, `"X Reset"`, `"X-Reset:"`, `"é"`, `["X-Reset"]`)
  expect fault_in("\{\"reset\": {value}}") == "`reset` has to be a header name"
  expect fault_in(`{"reset": "quota-BYTES-limit"}`) == "`bytes` and `reset` can't share a header"
}

test "a pair has to be two different header names" {
  key = each("files", "bytes", "requests")
  value = each("null", `"A"`, `["A"]`, `["A", "B", "C"]`, `["A", 5]`, `["A", ""]`, `["A", "a"]`)
  expect fault_in("\{\"{key}\": {value}}")
    == "`{key}` has to be two different header names, for what remains and for the limit"
}

test "a field has to be a name that a form can carry" {
  expect parse(`{"field": "my scans[é]"}`).field == "my scans[é]"
  value = each("null", "5", `""`, `"a\"b"`, `"a\\b"`, `"a\r\nb"`, `"a\u0000"`, `"a%22"`)
  expect fault_in("\{\"field\": {value}}") == "`field` has to be a name that a form can carry"
}

test "an ask has to be a path, which can't lead to another server" {
  value = each("null", `""`, `"limits"`, `"//evil/x"`, `"/\\evil"`, `"http://evil/"`, `"@evil/"`)
  odd = each(`"/a b"`, `"/a\r\nb"`, `"/a#b"`, `"/a/../b"`)
  for bad in [value, odd] {
    expect fault_in("\{\"ask\": {bad}}") == "`ask` has to be a path that begins with one /"
  }
}

test "a token's header has to be one that has no other use" {
  expect parse(`{"token_header": "Authorization"}`).token_header == "Authorization"
  value = each("null", `""`, `"X Key"`, `"X\r\nKey"`, `"Host"`, `"Idempotency-Key"`)
  expect fault_in("\{\"token_header\": {value}}")
    == "`token_header` has to be a header name that has no other use"
}
