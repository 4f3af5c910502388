import ./ledger { accept, after, request }

test "each file is sent, skipped or failed" {
  log = after([request(1, ["edited", "old", "new"]), accept(1), request(2, ["lost"])])
  (earlier, unchanged) = (Set.of<Text>(["edited", "old"]), Set.of<Text>(["old"]))
  summary =
    of(["bad", "edited", "lost", "new", "old"], earlier, unchanged, log, name => "why {name}")
  expect summary.text() == """
    failed bad: why bad
    failed edited: why edited
    failed lost: why lost (it may have arrived)
    1 sent, 1 skipped, 3 failed

    """
}

test "a name or a reason can't add a line or reach the terminal" {
  summary = of(["a\n9 sent"], Set(), Set(), ledger.new(), _ => "\u{1b}[2J")
  expect summary.text() == "failed a\u{fffd}9 sent: \u{fffd}[2J\n0 sent, 0 skipped, 1 failed\n"
}
