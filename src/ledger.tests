import system

fn key(number: u64) -> Uuid { Uuid { high: 0, low: number } }

pub fn request(number: u64, names: [Str]) -> Record {
  modified = system.FileTime.from_seconds(0)
  :request(Request { key: key(number), files: names.map(name => File { name, size: 1, modified }) })
}

fn ending(number: u64) -> Ending { Ending { key: key(number), reason: "" } }

pub fn accept(number: u64) -> Record { :accepted(Acceptance { key: key(number), reason: "" }) }

pub fn after(records: [Record]) -> Ledger {
  var ledger = new()
  for record in records { ledger.apply(record) }
  ledger
}

test "an accepted file can't be accepted or sent again" {
  ledger = after([request(1, ["a", "b"]), accept(1)])
  expect ledger.accepted.keys() == ["a", "b"]
  expect not ledger.allows(accept(1))
  expect not ledger.allows(request(2, ["c", "b"]))
  expect ledger.allows(request(2, ["c"]))
}

test "a file in an open request can't go in another until that ends" {
  var ledger = after([request(1, ["a", "b"])])
  expect not ledger.allows(request(2, ["a"])) and not ledger.allows(request(1, ["c"]))
  ledger.apply(each(Record.not_stored(ending(1)), Record.abandoned(ending(1))))
  expect ledger.allows(request(2, ["a"])) and ledger.accepted.is_empty()
}

test "a wait outlasts the end of any request" {
  wait = Record.wait(Wait { from: Moment.epoch(), seconds: 60 })
  end = each(accept(1), Record.not_stored(ending(1)), Record.abandoned(ending(1)))
  expect after([request(1, ["a"]), wait, end]).wait_left(Moment.epoch()) == 60s
}

test "a wait runs down, and a clock that's set back doesn't lengthen it" {
  from = Moment.from_seconds(1_800_000_000)
  ledger = after([:wait(Wait { from, seconds: 60 })])
  expect ledger.wait_left(from + 20s) == 40s
  expect ledger.wait_left(from + 61s) == 0s
  expect ledger.wait_left(Moment.epoch()) == 60s
}

test "a new field marks just the requests that are open" {
  field = Record.field(Field { name: "scan" })
  ledger = after([request(1, ["a"]), accept(1), request(2, ["b"]), field, request(3, ["c"])])
  expect ledger.field == "scan" and ledger.field_changed.keys() == [key(2)]
}
