// A profile describes a server that has other names, or another way to ask.
import server/scenarios {
  Behavior, Peers, peer_address, run_command, set_peer_behavior, write_file,
}
import ./archive { Archive }
import ./story { command, expect_bad_setting, upload, with_scans }

with scenarios, Peers = Archive {}

const x_headers = `{"files": ["X-Files-Remaining", "X-Files-Limit"], "reset": "X-Reset",`
  + `"bytes": ["X-Bytes-Remaining", "X-Bytes-Limit"]}`

test "a profile names the quota's headers, and a typo in it lifts no limit" {
  with_scans("a b c", () => {
    (Peers.prefix, Peers.file_limit) = ("x", 2)
    write_file("profile", x_headers.replace("X-Bytes", "X-Byte"))
    expect upload(each("", "--profile profile")).stdout
      .starts_with("failed a: the server gave no quota: HTTP 200\n")

    write_file("profile", x_headers)
    expect upload("--profile profile").stdout == "3 sent, 0 skipped, 0 failed\n"
    expect Peers.batches() == ["a b", "c"]
  })
}

test "a profile names the parts, and a long name counts toward the bytes" {
  with_scans("a b c", () => {
    (Peers.field, Peers.byte_limit) = ("scan".repeat(100), 1300)
    write_file("profile", "\{\"field\": \"{Peers.field}\"}")
    expect upload("--profile profile").stdout == "3 sent, 0 skipped, 0 failed\n"
    expect Peers.batches() == ["a b", "c"]
  })
}

test "a profile's ask is a GET of its path, without the URL's path or query" {
  with_scans("a b c", () => {
    path = each("/limits", "/api/quotä")
    (Peers.ask_path, Peers.file_limit) = (path, 2)
    arguments = "scans {peer_address("archive")}/in?team=7"
    expect run_command(arguments).stdout.starts_with("failed a: the server gave no quota: HTTP 405")

    write_file("profile", "\{\"ask\": \"{path}\"}")
    expect run_command("{arguments} --profile profile").stdout == "3 sent, 0 skipped, 0 failed\n"
    expect Peers.quota_requests == 2
  })
}

test "a GET that gives no quota has its body as the reason" {
  with_scans("a", () => {
    write_file("profile", `{"ask": "/limits"}`)
    set_peer_behavior("archive", Behavior { response: :status(404), body: "no such page" })
    expect upload("--profile profile").stdout.lines()[0]
      == "failed a: the server gave no quota: HTTP 404: no such page"
  })
}

test "a bad profile stops a run before it starts" {
  with_scans("a", () => {
    arguments = command("--profile profile")
    expect_bad_setting(arguments, "--profile: profile: no such file or folder")
    write_file("profile", "s3cret\n")
    expect_bad_setting(arguments, "--profile: it isn't a JSON object")
    write_file("profile", `{"token": "s3cret"}`)
    expect_bad_setting(arguments, "--profile: `token` isn't a known key")
    write_file("profile", `{"field": "upload", "requests": ["X-RateLimit-Remaining"]}`)
    expect_bad_setting(
      arguments,
      "--profile: `requests` has to be two different header names, for what remains and for the limit",
    )
  })
}
