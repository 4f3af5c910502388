# Notes

## Rules that must always hold
1. No request has more files or more bytes than the latest quota headers have left, and none is made
   once the requests that remained have been used, until their reset.
2. After a refusal for quota, nothing is sent before the reset time that it gave, even by a rerun.
3. No file is recorded as accepted twice, or without the server's word, and a rerun doesn't send it.
   A file only counts as sent or skipped if the server itself accepted those contents, within
   README.md's two limits on noticing a change.
4. Every file is counted once in the summary, as sent, skipped, failed or excluded, and a failed one
   has its reason, which is the server's if the server gave one. An excluded folder counts as one,
   in place of all that it holds. Only the log and the token file go uncounted.
5. A request's parts are exactly the files that the log lists for it, in that order.
6. A file that may have arrived is only sent again in the same request, under the same key, unless
   the user says otherwise. That's so whatever the token, the profile or the patterns.
7. A token only leaves the program in its header, to URL's server.
8. No request carries an excluded file, and excluding a file never makes the log forget that it was
   accepted.

## Other rules

### The quota
- The tool sends no file to a server that gives no quota, since it may just be misreading that
  server. If an ask's answer lacks a pair of headers that the quota had before, that limit is gone.
- Any quota header with a name in use marks a reply as the server's own, even if it can't be read.
  Of repeated quota headers, the strictest counts.
- A request's size is its whole body, so a file needs about 200 bytes more than its own size.
- A file that's over a full burst fails without being sent. Any other is waited for, however many
  refusals that takes, and later files don't pass it.
- A 403, 413, 503 or 507 to an ask stops the run if it has a limit of 0, as no reset would help.
- A count of requests is taken from any reply that has it, even one that gives no quota, and a call
  that couldn't connect uses one too. After a reset, and until a reply gives a new count, a full
  burst is taken to last as long as the longest reset that the run has been given.
- For the doubled wait, an ask succeeds if it gives a quota and names no wait, whatever its status.
  Any other ask ends the row. The wait that's first doubled runs from the end of the call before.

### Waits
- Of a refusal's two times, or of times that are joined by commas, the latest counts. One that can't
  be read counts as no time. A date or a Unix time is measured against the reply's `Date`.
- A wait is rounded up to a second, and is at least one. One of many thousands of years isn't sat
  through, so the run sends nothing, and its files fail.
- A rerun only waits for a refusal, or for the reset if no request was left, and measures that by
  this machine's clock. It knows of neither if the run was stopped before that call had ended. It
  asks at once if just files or bytes ran short, and starts its count of requests and its doubled
  wait afresh, so its first ask isn't taken to have waited.

### Files
- Files go in order of name, from subfolders too, and hidden ones are included. Any file that's
  named .upload-log.jsonl counts as a log, and is left out.
- The summary is of the folder as it was listed. A file that's added during a run, or changed after
  its turn, is only noticed by the next run. A file in doubt that has left the folder isn't
  reported, and its request stays open in the log.
- These fail: a link, a device, a subfolder that can't be read or is said to be missing, a file over
  32 PiB, and a name that a form can't carry, such as one with a line break. So does a file whose
  size or time changes between the listing and its reading, once halving has left it alone.
- A name that can't be looked up counts as one failure, even if it's accepted, is named like a log,
  or was just removed.
- An accepted file whose time alone differs is read again by every run, and fails if it can't be.
- In a name that isn't UTF-8, each stray byte is sent as a private-use character. To a pattern, such
  a byte is one character, as is each code point, so an accent that's stored apart takes its own
  `?`.
- The argument after `--exclude` is its pattern, even if it begins with a dash.
- A batch ends with the file that takes it past 32 MiB, since only its last file is streamed.
- A failed file is tried again by the next run.
- A server's reason is cut to 1,000 bytes. If a file fails for some other cause after an error that
  wasn't a refusal, its reason has both, as in "interrupted, after HTTP 500: disk full".

### Requests in doubt
- An upload's success whose body breaks off is taken as lost, with its headers. The body of an ask's
  success isn't read.
- An open request isn't repeated if it has the token file, or a name that can't be looked up.
- Repeats are streamed until one gets an early success. They then go from memory, until one is left
  in doubt in some other way. The first such try counts toward `--tries`, but is made even if none
  are left. `--timeout` limits the whole of a try from memory, and not each silence.
- Any early 2xx or 303 to a first try counts as an early success, with a quota header or without.
- If the profile's `field` has changed since a request's first try, its repeat has the new one,
  under the old key.
- A request that has only excluded files stays open, even with `--resend`, and nothing is said of
  it. If it has others too, `--resend` gives it up whole. A later run without the pattern then sends
  the excluded file afresh, and the server may have it twice.

### The log
- A log belongs to one run at a time, and to its URL as that's spelled, with its query. A log with
  no file accepted or in doubt takes a new URL, and keeps any wait that it holds. Any other is
  refused for a new URL, even with `--resend`.
- Files are known by their path below the folder, so each folder needs its own log.
- Each run begins by replacing the log with a copy, so it needs room for that in the log's folder.
  If FOLDER/.upload-log.jsonl is a link, the run doesn't start.
- The log's last line is dropped if it can't be read, as after a crash. A log with any other such
  line, or a file that isn't a log, is refused and left alone.

### The token and the profile
- The tool sends no credential but the token and what's in the URL's query.
- The HTTP client takes a header of up to 16,384 bytes, so a token that needs more is a bad one.
- A 401 that a new token mends doesn't use up a try. With no new token, a 401 to an ask stops the
  run even if it has a quota.
- A token is hidden in a reply as it's spelled, or with JSON's or a URL's escapes. The cut at 1,000
  bytes leaves no part of a token, or of a `[token]`.
- The token file is left out under each of its hard links. If PATH is a symbolic link, both it and
  its file are.
- These values in a profile can't work: a null, a key that's given twice, a `field` that a form
  can't carry as it's spelled, a `token_header` that HTTP or the tool has a use for, an `ask` with a
  space, a `#` or a `..` part, and one name for both of a pair, or for the reset and a count. An
  `ask` may have a query of its own.
