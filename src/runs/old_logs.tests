// The lines of logs that earlier builds wrote. They're spelled out here, and not made by the
// ledger's own types, so that a change to those can't go unnoticed.

// Nothing listens at this URL.
pub const old_url = "http://localhost:9/upload"

// The heading of a log for `old_url`, and of one for another URL.
pub const old_heading =
  `{"upload_log_for":"169ee8aeab4fbad7954d4994abb3a33a3a0d8f2d6f4003f54aceeaf404850499"}`

pub const other_heading =
  `{"upload_log_for":"a25d102f97e6907756fc3823ea4fffbbf7851985b64430d1615f0d44950eba93"}`

const first_key = "87bd1825-2f88-4a36-8737-5b538c75ff63"
const digest_of_one = "7692c3ad3540bb803c020b3aee66cd8887123234ea0c6e7143c0add73ff431ed"

// Each file has 3 bytes, and a Unix time of 1,700,000,000.
pub fn request_line(names: [Str], key: Str = first_key) -> Text {
  files = names.map(name => `{"name":"` + name + `","size":3,"modified":"1700000000000000000"}`)
  `{"type":"request","key":"` + key + `","files":[` + files.join(",") + "]}"
}

// Each of the `digested` files held "one". With none, it's a line from before logs had digests.
pub fn acceptance_line(digested: [Str], key: Str = first_key) -> Text {
  digests = digested.map(name => "\"{name}\":\"{digest_of_one}\"").join(",")
  sha256 = if digested.is_empty() { "" } else { `,"sha256":{` + digests + "}" }
  `{"type":"accepted","key":"` + key + `","reason":"HTTP 201"` + sha256 + "}"
}

pub fn not_stored_line(reason: Str) -> Text {
  `{"type":"not_stored","key":"` + first_key + `","reason":"` + reason + `"}`
}

pub const unread_line = `{"type":"unread","key":"` + first_key + `"}`
pub const wait_line = `{"type":"wait","from":"2026-01-05T10:00:00Z","seconds":5}`

// One build took a reset in Unix milliseconds for seconds.
pub const endless_wait_line = `{"type":"wait","from":"2026-01-05T10:00:06Z","seconds":576460751855}`
