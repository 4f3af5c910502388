# bulk-upload

bulk-upload sends the files in a folder to a collection server that sets strict quotas. It's for
teams with thousands of scans or logs to push. The files go up as multipart forms, several to a
request, and the tool never sends more than the server's headers say is left. It keeps a log, so you
can stop it at any time, and a rerun skips the files that were accepted.

## Trying it

Run `stet build` at the top of this project, which writes the tool to tmp/main. Then run these lines
in a shell. They start a small demo server, which needs Python 3 and a free port 8080, and upload a
folder of three files to it twice.

```sh
python3 demo/server.py 8080 &
scans=$(mktemp -d)
for name in a b c; do echo "scan $name" > "$scans/$name.txt"; done
tmp/main "$scans" http://127.0.0.1:8080/upload
tmp/main "$scans" http://127.0.0.1:8080/upload
kill $!
```

The demo server only takes two files in three seconds, so the first run has to wait before its last
file. The second run has nothing left to send. Together they print this:

```
waiting 3s for the quota to reset
3 sent, 0 skipped, 0 failed
0 sent, 3 skipped, 0 failed
```

## Uploading a folder

For real use, build the tool with `stet release -o out/bulk-upload`, which also proves and tests it,
and keep the files in out/ together. Then give it your folder and your server's address. The server
has to do what "What the server has to do" says below.

    out/bulk-upload FOLDER URL

A request has up to 20 files, unless `--batch` gives another number, and `--help` lists the other
options. A run ends by printing the files that failed, and a summary such as this one:

    failed box 2/0417.tif: HTTP 422: not a scan
    1830 sent, 412 skipped, 1 failed

It exits with 0 if no file failed, 1 if any did, 2 if it couldn't start, and 3 if it couldn't print
the summary.

A damaged card may list a name that then can't be looked up. That name fails with `it can't be
looked up`, unless it's excluded, and the rest of its folder goes up.

The log is FOLDER/.upload-log.jsonl, or the file that `--log` names, which a read-only folder needs.
It has a line of JSON for each request, with its files in order, and one for what became of it.
A log belongs to its URL alone, so it survives a new token or profile.

The log also has each wait that the server asks for, so that a rerun keeps to it. To cancel a wait
that was a mistake, stop the run, and delete the log's lines that begin with `{"type":"wait"`. Leave
its other lines as they are.

## Leaving junk out

`--exclude PATTERN` leaves out each file, link or folder whose own name matches, at any depth below
FOLDER. Give it as often as you need, and quote the pattern so that the shell leaves it alone:

    out/bulk-upload --exclude .DS_Store --exclude .Trashes --exclude '*.tmp' --exclude $'Icon\r' \
      card http://localhost:8080/upload

The summary then has a fourth count, in which a folder is one, whatever it holds:

    12 sent, 3 skipped, 0 failed, 4 excluded

A pattern has to match the whole name, and case matters. `*` matches any characters or none,
including a leading dot, and `?` matches any one. Everything else stands for itself. A pattern
that's empty or has a `/` exits with 2, before any request and before the log is touched.

The name of a Mac's `Icon` file ends in a carriage return, which bash and zsh spell as `$'Icon\r'`.
Don't use `'Icon?'` for it, since that also leaves out a folder named `Icons`, with all that it
holds. Nothing lists what was excluded.

An excluded entry is never read or sent, and never fails. Patterns last for one run, and the log
still knows which excluded files were accepted. If an excluded file is in a request that may have
arrived, that request isn't repeated, and its other files fail. Run once without the pattern to
settle it, or send the others afresh with `--resend`.

## Files that change

The log has the size, time and SHA-256 of each accepted file. If the file's contents now differ, it
isn't sent, even with `--resend`, and fails with `it has changed since it was accepted`. Rename it
to send it. If only its time differs, as in a copied folder, it's skipped. There are two limits:

- A file with the logged size and time is trusted unread.
- Earlier versions logged no SHA-256, so a file that they accepted counts as changed if its size or
  its time differs.

## What the server has to do

A profile, below, changes the names here, and how the quota is asked for.

Each upload is a `POST` with a part named `file` for each file, whose file name is its path below
the folder. The server takes a request whole or not at all, and stores it once for each
`Idempotency-Key`. Its replies, including those to a `HEAD` of the same address, have these headers.
Either of the pairs may be left out. A server that only states its quota for `HEAD` won't do, since
these headers are what tells its replies from those of a gateway or a sign-in page.

| Header | Holds |
|-|-|
| `Quota-Files-Remaining`, `Quota-Files-Limit` | The files that are left, and those in a full burst |
| `Quota-Bytes-Remaining`, `Quota-Bytes-Limit` | The same for bytes of request bodies |
| `Quota-Reset` | When the burst is renewed, as seconds from now, an HTTP date, or a Unix time. That's in seconds from 1,000,000,000 up, and in milliseconds from 1,000,000,000,000 up |

| Reply | What the tool does |
|-|-|
| 200, 201, 202 or 204, with a quota header | Records the files as accepted |
| 503 or 507 to an upload, with no quota header | Sends nothing until any `Retry-After`, and goes on as the last row says, since a gateway may have passed the upload on |
| 429 with `Retry-After` or `Quota-Reset`; 403, 413, or any other 503 or 507 with `Retry-After` | Sends nothing until then, asks for the quota, and goes on |
| 403, 413, 503 or 507 to an upload, with a quota that has no room for it | Sends nothing until the reset, and then goes on as its other row says |
| 403, 413, 503 or 507 to a `HEAD`, with no files, bytes or requests remaining | Sends nothing until the reset, and asks again |
| 429 with neither time | Backs off, and stops after `--tries` |
| 401, if the token file has a new token | Goes on with that |
| Any other 401, or 404, 405, 410 | Stops, and reports the files that are left as failed |
| Any other 4xx but 408 to a first try; 400, 415 or 422 to a repeat, with a quota header | Halves the batch until the files at fault are alone, and reports those with the reply's text |
| Anything else, or none | Repeats the request under its key. After `--tries`, its files fail with "it may have arrived", and the next run repeats it |

A server that knows a repeat's key may answer at once, and hang up with the body unread. Such an
*early* success, with a quota header, is an acceptance like any other. To see its headers, the tool
has to send the request once more, from memory, so the server has to answer that too. There are
three limits:

- A request whose files come to more than 64 MiB isn't held in memory, so it stays in doubt.
- If the first try got an early success too, the server never had the files. No early reply settles
  that request, even in a later run.
- A body that fits in the network's buffers looks sent, whether or not the server reads it.

If a request in doubt can't be settled, say because one of its files has since changed, `--resend`
sends its files afresh. The server may then have them twice.

## Signing in

`--token-file PATH` names a file that holds a token of visible ASCII characters. White space around
it is dropped. Every request then has `Authorization: Bearer TOKEN`. The URL has to be `https://`,
unless its host is `localhost`, `127.0.0.1` or `[::1]`.

After a 401 the file is read again, and the run goes on if that has a valid token which hasn't had a
401 in this run. **A new token must be for the same account,** in a later run too. Another account
has neither the files that the log skips, nor the keys that keep a repeat from being stored twice.

Where a reply quotes a token that the run has used, `[token]` is printed and logged in its place. A
token file inside FOLDER is left out of the upload and the summary.

## Other servers

`--profile PATH` names a JSON object that describes the server. This one is for a server that counts
requests in `X-RateLimit-` headers, and doesn't answer `HEAD`:

    {
      "field": "upload",
      "ask": "/limits",
      "requests": ["X-RateLimit-Remaining", "X-RateLimit-Limit"],
      "reset": "X-RateLimit-Reset"
    }

Save it as archive.json, and run:

    out/bulk-upload --token-file key.txt --profile archive.json scans https://archive.example/upload

| Key | Value |
|-|-|
| `field` | The name of each file's part, in place of `file` |
| `token_header` | A header that carries the bare token, in place of `Authorization`. It needs `--token-file` |
| `ask` | A path on URL's server, beginning with one `/`. The quota is asked for by a `GET` of it, without URL's query, in place of a `HEAD` |
| `files`, `bytes` | Two header names, for what remains and for the limit, in place of the `Quota-` pair |
| `requests` | Two such names, for a count of requests |
| `reset` | A header name, in place of `Quota-Reset` |

Any key may be left out. Header names match in any case, and the rules above go by the names in use.
Any one pair, with the reset, makes a quota, but a reply that lacks a pair which the profile names
gives none.

With `requests`, every request since the latest count uses one, upload or ask, answered or not. With
none left, nothing is sent until the reset, by a rerun either, but a run with nothing more to send
ends at once. A limit below 2 stops the run, since asking may use it up.

A server may give requests back one at a time. If an ask has waited for the reset, and succeeds but
leaves no request, the tool waits twice as long as last time, or until the new reset if that's
later, and asks again. After `--tries` such asks in a row, it stops with `the server's quota has too
few requests`.

A bad token or profile exits with 2, before any request and before the log is touched.

## Limits

- The tool always connects straight to the server. It ignores proxy settings, such as `https_proxy`
  and `http_proxy`.
- A log that has been emptied counts as a new one, so every file is sent again with no warning.
- A run only knows its own log, and those named .upload-log.jsonl. If another run's `--log` is in
  the folder, it's uploaded like any other file, so keep such logs elsewhere.
- Only the token from `--token-file` is hidden. A secret in the URL's query is printed and logged if
  a reply quotes it.
- A file that draws a 500 from the server holds back its whole batch, in every run, and nothing says
  which file it is. Run with `--resend --batch 1` to find it and send the others.
- A 409 to a first try is taken to mean that nothing was stored, and the batch is halved under new
  keys. A gateway that retries by itself may get a 409 for a key that the server is still storing,
  and those files are then stored twice.
- An early success settles a repeat if the log doesn't say how the first try ended. That's so for a
  log from an earlier version, and for a run that was killed, or couldn't write the log, just as its
  first try got an early success. A server that answers early and stores nothing is then believed.

## What's proved, and what's only tested

The compiler proves some of the tool's rules for every input, and tests try the rest on many. In
short, it's proved that the tool keeps to the quota and to a refusal's wait, that it only records a
file as accepted on the server's word, and that a file which may have arrived is only sent again
under the same key, unless you use `--resend`. It's only tested that it finds your files, that it
reads its log back correctly, and that it gets the files sent at all.

The list below follows the rules in NOTES.md, and says where each proof stops. An *ask* is a request
for the quota, and an upload is *in doubt* while the log has no outcome for it.

1. **The quota is kept.** An upload only starts when the latest reply's headers have room for its
   files, for the real size of its body, and for a request if those are counted. After a wait, a
   call that gets no quota, or an upload's reply that drops a pair of headers, a new quota is needed
   first. A reply that lacks a pair which the profile names gives none. Each call uses one of the
   requests that are left. With none left, the tool waits for their reset, and logs that wait.

   It's only tested that batches are as full as they can be, that the HTTP client repeats no ask,
   and that the wait for requests is logged if an upload breaks off. The count of requests between a
   reset and the next reply, the longer waits after an ask that leaves no request, and the stops for
   too few requests are only tested too.
2. **Refusals are waited out.** No call is made before the time in an error's `Retry-After`, or
   before the reset that comes with a 429. Nor is one made before the reset of a 403, 413, 503 or
   507 whose quota has no room for the upload, or for an ask, has nothing left. The wait is logged
   before the next call, and a rerun waits for just what's left of it.

   It's only tested that the times are read correctly, and that the refused run waits no longer than
   it needs to.
3. **A file is accepted once.** Files are only recorded as accepted when their own upload got a 2xx
   with a quota header. A 200, 201, 202 or 204 with one is recorded if the upload and the reply both
   went through whole. An early success to a first try is logged as such, and no early reply is then
   recorded as an acceptance. An accepted file stays so, and is in no later upload.

   It's only tested that no other 2xx counts, and that an early success settles any other repeat.
4. **The summary adds up.** Each listed file is counted once. It fails just if it isn't accepted, or
   was accepted earlier and wasn't found unchanged, and it's marked if it may have arrived. A file
   is only found unchanged if it has the logged size and time, or the logged SHA-256. The count of
   excluded entries is there just when there are patterns.

   It's only tested that the listing finds every file, that it counts what's excluded or can't be
   looked up, and that the summary is given the right names and findings. The SHA-256 itself, the
   reasons and the printed text are only tested too.
5. **The parts match the log.** An upload has a part for each file that the log lists for it, in
   order, with its name and size, and no others. Each read for an upload is followed by a check that
   the file's size and time haven't changed.

   The parts' contents and field, and the bytes that go out, are only tested.
6. **A file that may have arrived keeps its key.** A file in doubt is only sent again in the same
   request, under the same `Idempotency-Key`. That request is only given up with `--resend`. It only
   counts as not stored in two cases. One is that its latest try got a 400, 415 or 422 with a quota
   header, and the log has taken no new `field` since its first. The other is that this run made it,
   and each try was never sent, broke off, or got a 4xx other than 408, or a 503 or 507 with
   `Retry-After` and a quota header.

   It's only tested that each new `field` is logged, and that an upload which broke off wasn't
   whole.
7. **The token only goes to the server.** Each call has the latest token, goes to URL's server, and
   follows no redirect. After a 401, only a token that the run hasn't had is taken up. The compiler
   checks that only one module can read the token that's held.

   It's only tested that the token file isn't uploaded, that the token goes in the right header,
   that it needs https, and that it's hidden in replies.
8. **Excluded files aren't sent.** No upload, new or repeated, has a file that a pattern is found to
   match. An accepted file stays accepted, as in 3.

   It's only tested that the right names match, that the tool stays out of an excluded folder, that
   an upload in doubt keeps its key if all its files are excluded, and that an excluded entry
   doesn't fail.

All of these share some limits. What's said to be logged is synced to the disk before the run goes
on, but a write can fail. Reading the log back is only tested, so all that a rerun knows rests on
tests. So does reading the options and the profile. The proofs also rely on the HTTP client to hand
over a reply's headers and to say if it was early, and on the rate limiter to keep to a wait.

One rule is checked as the tool runs. Each new record has to agree with the log, so a new request
can't take a file that's accepted or in doubt. Otherwise the program stops before it writes or
sends.

The tests in src/runs/ make whole runs against fake servers, and are filed by rule.
They try generated folders and quotas, requests that come back one at a time, a gateway that answers
without looking at the key, a sign-in page, lost and early replies, files that change, patterns that
differ between runs, and damaged cards and logs. Those in src/main.tests add kills, power cuts, a
failing disk and two runs at once.

The scripts in test/ run the built tool over a real socket:

- run.py sends 5,000 files, and one of 1 GiB. It runs again once their times have changed, and with
  junk to exclude.
- https.py sends a few files over https, and needs `openssl`.
- sign_in.py sends 5,000 files to a server that counts requests, and has tokens expire during a run.
- early.py repeats up to 64 MiB to a server that hangs up with the body unread.
- readme.py runs the example at the top of this page.

To check a change, run `stet prove --thorough`, and then `stet test --thorough --scripts`.
