// Rule 4 of NOTES.md, for a card that lists names which then can't be looked up.
import system
import server/scenarios { Peers, checkpoint, main_host, peer_address, write_file }
import ../damage { Damage }
import ../main
import ./archive { Archive }
import ./story { upload, with_scans }

with scenarios, Peers = Archive {}

// A card may go bad between two runs.
port CardState {
  damage() -> Damage
}

shared data FailingCard { lookups: Map<Text, system.FsError> = Map() }

FailingCard is CardState {
  fn damage(self) -> Damage { Damage { lookups: @lookups } }
}

with CardState = FailingCard {}

fn main_on_damaged_card() -> u8 {
  with Fs, FileInfo = CardState.damage() { main.main() }
}

test "a name that can't be looked up counts once, and the rest of its folder goes up" {
  _ = peer_address("archive")
  scenarios.run(main_on_damaged_card, autostart: false, () => {
    CardState.lookups = Map.of_pairs([("bad.tif", :missing), ("bad.tmp", :other)])
    junk = each("box/bad.tmp", "bad.tmp")
    for name in "bad.tif box/a.tif {junk} box/c.tif z.tif".words() {
      write_file("scans/{name}", name)
    }

    run = upload("--exclude '*.tmp'")
    expect run.exit_code == 1 and run.stdout == """
      failed bad.tif: it can't be looked up: scans/bad.tif: no such file or folder
      3 sent, 0 skipped, 1 failed, 1 excluded

      """
    expect Peers.batches() == ["box/a.tif box/c.tif z.tif"]

    since = checkpoint()
    rerun = upload()
    expect rerun.exit_code == 1 and rerun.stdout.ends_with("\n0 sent, 3 skipped, 2 failed\n")
    expect rerun.stdout.lines()[1].starts_with("failed {junk}: it can't be looked up: ")
    expect since.outgoing_calls("").is_empty()
  })
}

test "a name that can't be looked up fails even if it's accepted or in doubt, and keeps its key" {
  with_scans("a b c", () => {
    Peers.mishaps = [:lost_reply]
    _ = upload("--batch 2 --tries 1")
    main_host().edit_disk((edit disk) => { disk.denied = ["scans/b", "scans/c"] })
    expect upload().stdout == """
      failed a: its request can't be repeated: b: it can't be looked up (it may have arrived)
      failed b: it can't be looked up: scans/b: access is denied (it may have arrived)
      failed c: it can't be looked up: scans/c: access is denied
      0 sent, 0 skipped, 3 failed

      """

    main_host().edit_disk((edit disk) => { disk.denied = [] })
    expect upload().stdout == "2 sent, 1 skipped, 0 failed\n"
    expect Peers.batches() == ["a b", "c", "a b"] and Peers.stored_names() == ["a", "b", "c"]
  })
}

test "an open request isn't repeated if a name is said to be missing, though it could be opened" {
  _ = peer_address("archive")
  scenarios.run(main_on_damaged_card, autostart: false, () => {
    for name in ["a.tif", "bad.tif"] { write_file("scans/{name}", "scan") }
    Peers.mishaps = [:lost_reply]
    _ = upload("--tries 1")
    expect Peers.batches() == ["a.tif bad.tif"]

    CardState.lookups["bad.tif"] = :missing
    since = checkpoint()
    run = upload()
    expect run.exit_code == 1 and run.stdout == """
      failed a.tif: its request can't be repeated: bad.tif: it can't be looked up (it may have arrived)
      failed bad.tif: it can't be looked up: scans/bad.tif: no such file or folder (it may have arrived)
      0 sent, 0 skipped, 2 failed

      """
    expect since.outgoing_calls("").is_empty()
  })
}
