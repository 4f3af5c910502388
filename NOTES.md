# Notes

## Open questions
- **Can an early success settle a request if the log doesn't say how its first try ended?** It
  does. That's so for a log from an earlier version, and for a run that was killed, or couldn't
  write the log, just as its first try got an early success. Otherwise no request that's stuck in an
  old log could be settled. But a server that answers early and stores nothing is then believed.
- **Is a 409 to a first try always "not stored"?** It's taken so, as README.md's table says of any
  such 4xx. A gateway that retries by itself may get one for a key that the server is still storing,
  and the halves are then stored twice (see REVIEWS.md).

## Rules that must always hold
1. No request has more files or more bytes than the latest quota headers have left, and none is made
   once the requests that remained have been used, until their reset.
2. After a refusal for quota, nothing is sent before the reset time that it gave, even by a rerun.
3. No file is recorded as accepted twice, or without the server's word, and a rerun doesn't send it.
   A file only counts as sent or skipped if the server itself accepted those contents, within
   README.md's two limits on noticing a change.
4. Every file is counted once in the summary, as sent, skipped, failed or excluded, and a failed one
   has its reason, which is the server's if the server gave one. An excluded folder counts as one,
   in place of all that it holds. Only the log and the token file go uncounted.
5. A request's parts are exactly the files that the log lists for it, in that order.
6. A file that may have arrived is only sent again in the same request, under the same key, unless
   the user says otherwise. That's so whatever the token, the profile or the patterns.
7. A token only leaves the program in its header, to URL's server.
8. No request carries an excluded file, and excluding a file never makes the log forget that it was
   accepted.

## Other rules
- The quota headers have the names in README.md or the profile, and no others. The tool sends no
  file to a server that gives no quota, since it may just be misreading that server.
- The server takes a request whole or not at all, so no results for single files are read from a
  reply's body. It honors `Idempotency-Key`, or else a repeat may store files twice.
- A run doesn't look at the folder again. The summary is of the folder as it was listed, so a file
  that's added during a run, or changed after its turn, is only noticed by the next run.
- The summary only covers what's in the folder. A file in doubt that has left it isn't reported, and
  its request stays open in the log.
- After a wait, or a reply with no quota, the tool asks for the quota again before it sends a file.
  So it does if an upload's reply leaves out a pair of headers that the quota before it had. It goes
  by that answer, even if the pair is missing there too.
- A request's size is its whole body, so a file needs about 200 bytes more than its own size.
- A file that's over a full burst fails without being sent. Any other is waited for as long as the
  server says, however many refusals that takes, and later files don't pass it.
- Of a refusal's two times, the later counts. A wait is rounded up to a second, and is at least one.
- A Unix time is rounded up to a second. It or a date is measured against the reply's `Date`. Of
  repeated quota headers, the strictest counts. Of times that are joined by commas, the latest
  counts. One that can't be read counts as no time.
- A rerun only knows of a refusal that reached the log, which one doesn't if the run is stopped
  while its body is arriving. It measures what's left by this machine's clock.
- A wait of many thousands of years isn't sat through. The run sends nothing, and its files fail.
- An ask counts as refused if it gets a 429, a `Retry-After`, or a 403, 413, 503 or 507 with no
  files, bytes or requests remaining. In that last case a limit of 0 also stops the run, as no reset
  would help. After any other reply with too few files or bytes remaining, the run waits, but a
  rerun asks at once.
- A count of requests is taken from any reply that has it, even one that gives no quota. A call that
  couldn't connect uses one too. A rerun only knows that none were left, and not how many were. It
  doesn't know even that if the run was killed before its last request had ended.
- After a reset, and until a reply gives a new count, the tool takes a full burst of requests to
  last as long as the longest reset that the run has been given.
- For the doubled wait, an ask succeeds if it gives a quota and names no wait, whatever its status.
  Any other ask ends the row. The wait that's first doubled runs from the end of the call before,
  and is rounded up to a second. Only the server's own reset is logged, so a rerun starts afresh,
  and its first ask isn't taken to have waited.
- Files go in order of name, from subfolders too, and hidden ones are included. The log, and any
  file named .upload-log.jsonl, is left out of the upload and the summary.
- A link, a device, a subfolder that can't be read, a file over 32 PiB, or a name that a form can't
  carry, such as one with a line break, counts as a failed file. So does a file whose size or time
  changes after the folder is listed and before it has been read, once halving has left it alone.
- A listed name that can't be looked up counts as one, since nothing says what it is. That's so even
  if it's accepted, is named like a log, or was just removed. An open request that has it isn't
  repeated. A subfolder that's said to be missing when it's read fails too.
- An accepted file whose time alone differs is read again by every run, and fails if it can't be.
  A link or a device in its place fails as any other does. `--resend` doesn't send a changed file.
- In a name that isn't UTF-8, each stray byte is sent as a private-use character.
- A batch ends with the file that takes it past 32 MiB, since only its last file is streamed.
- A failed file is tried again by the next run. A server's reason is cut to 1,000 bytes, though
  never inside a `[token]`.
- If a file fails for some other cause after the server has answered its request with an error, its
  reason has both, as in "interrupted, after HTTP 500: disk full". A refusal isn't such an error.
- Only a success, 400, 415 or 422 with a quota header settles a repeated request. Any other reply
  may have been given without a look at the key.
- A repeat is only sent from memory just after one that got an early success. That try counts toward
  `--tries`, but is made even if none are left. `--timeout` limits all of it, and not each silence.
- Any early 2xx or 303 to a first try counts as an early success, with a quota header or without.
  After one, not even an early rejection settles the request.
- If the profile's `field` has changed since a request's first try, its repeat has the new one,
  under the old key. A server may then reject it for that alone, though it has the files, so no
  rejection settles such a request. It takes a success, or `--resend`.
- Any quota header with a name in use marks a reply as the server's own, even if it can't be read.
  `Retry-After` doesn't. An upload's success whose body breaks off is taken as lost, with its
  headers. The body of an ask's success isn't read.
- A log belongs to one URL, as it's spelled, and to one run at a time. A URL's query is part of it,
  so a new token there makes a new URL. Files are known by their path below the folder, so each
  folder needs its own log.
- A log with no file accepted or in doubt takes a new URL, and keeps any wait that it holds. Any
  other is refused for a new URL, even with `--resend`.
- Each run begins by replacing the log with a copy, so it needs room for that in the log's folder.
  If FOLDER/.upload-log.jsonl is a link, the run doesn't start.
- The log's last line is dropped if it can't be read, as after a crash. A log with any other such
  line, or a file that isn't a log, is refused and left alone.
- The tool follows no redirect, and sends no credential but the token and what's in the URL's query.
- The HTTP client takes a header of up to 16,384 bytes, so a token that needs more is a bad one.
- A 401 that a new token mends doesn't use up a try. With no new token, a 401 to an ask stops the
  run even if it has a quota.
- A token is hidden in a reply as it's spelled, or with JSON's or a URL's escapes, even where the
  cut at 1,000 bytes falls inside it.
- The token file is left out under each of its hard links. If PATH is a symbolic link, both it and
  its file are. An open request that has it, from a run without `--token-file`, can't be repeated.
- These values in a profile can't work: a null, a key that's given twice, a `field` that a form
  can't carry as it's spelled, a `token_header` that HTTP or the tool has a use for, an `ask` with a
  space, a `#` or a `..` part, and one name for both of a pair, or for the reset and a count. An
  `ask` may have a query of its own.
- An open request that has an excluded file isn't repeated. Its other files fail as in doubt, until
  a run without the pattern repeats it, or `--resend` sends them afresh. One that has only excluded
  files stays open, even with `--resend`, and nothing is said of it.
- When `--resend` sends the rest of a request, its excluded file doesn't stay in doubt. The request
  is given up whole, since it could never be repeated after that. A later run without the pattern
  sends the file afresh, and the server may then have it twice.
- To a pattern, a character is a Unicode code point, or a stray byte of a name that isn't UTF-8. So
  an accent that's stored apart from its letter takes a `?` of its own.
- The argument after `--exclude` is its pattern, even if it begins with a dash.
