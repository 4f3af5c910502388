# bulk-upload

Sends a folder's files to a server as multipart form uploads, several to a request, within the quota
that the server's headers state. It keeps a log, so a rerun skips what was accepted.

Build it with `stet release -o out/bulk-upload`, and keep the files in out/ together. Then, with
your server's address:

    out/bulk-upload scans http://localhost:8080/upload
    out/bulk-upload --batch 50 --log card.log scans http://localhost:8080/upload

It ends with the files that failed, and a summary:

    failed box 2/0417.tif: HTTP 422: not a scan
    1830 sent, 412 skipped, 1 failed

It exits with 0 if no file failed, 1 if any did, 2 if it couldn't start, and 3 if it couldn't print
the summary. It's safe to stop it at any time and run it again. `--help` lists the options.

The log is FOLDER/.upload-log.jsonl, or the file that `--log` names, which a read-only folder needs.
It has a line of JSON for each request, with its files in order, and one for what became of it.

## Files that change

The log has the size, time and SHA-256 of each accepted file. If the file's contents now differ, it
isn't sent, and fails with `it has changed since it was accepted`. Rename it to send it. If only its
time differs, as in a copied folder, it's skipped. There are two limits:

- A file with the logged size and time is trusted unread.
- Earlier versions logged no SHA-256, so a file that they accepted counts as changed if its size or
  its time differs.

## What the server has to do

Each upload is a `POST` with a part named `file` for each file, whose file name is its path below
the folder. The server takes a request whole or not at all, and stores it once for each
`Idempotency-Key`. Its replies, including those to a `HEAD` of the same address, have these headers.
Either of the pairs may be left out. A server that only states its quota for `HEAD` won't do, since
these headers are what tells its replies from those of a gateway or a sign-in page.

| Header | Holds |
|-|-|
| `Quota-Files-Remaining`, `Quota-Files-Limit` | The files that are left, and those in a full burst |
| `Quota-Bytes-Remaining`, `Quota-Bytes-Limit` | The same for bytes of request bodies |
| `Quota-Reset` | When the burst is renewed, as seconds from now, an HTTP date, or from 1,000,000,000 up, a Unix time in seconds |

| Reply | What the tool does |
|-|-|
| 200, 201, 202 or 204, with a quota header | Records the files as accepted |
| 429 with `Retry-After` or `Quota-Reset`; 403, 413, 503 or 507 with `Retry-After` | Sends nothing until then, asks for the quota, and goes on |
| 403, 413, 503 or 507 to an upload, with a quota that has no room for it | Sends nothing until the reset, and then goes on as its other row says |
| 403, 413, 503 or 507 to a `HEAD`, with no files or no bytes remaining | Sends nothing until the reset, and asks again |
| 429 with neither time | Backs off, and stops after `--tries` |
| 401, 404, 405, 410 | Stops, and reports the files that are left as failed |
| Any other 4xx but 408 to a first try; 400, 415 or 422 to a repeat, with a quota header | Halves the batch until the files at fault are alone, and reports those with the reply's text |
| Anything else, or none | Repeats the request under its key. After `--tries`, its files fail with "it may have arrived", and the next run repeats it |

If such a request can't be settled, say because one of its files has since changed, `--resend` sends
its files afresh. The server may then have them twice.

## What's proved, checked and tested

These are proved, in the order of the rules in NOTES.md. Each says where its proof stops.

1. **The quota.** An upload only starts when the latest reply's `-Remaining` headers have room for
   its files and for the real size of its body. That holds because the tool measures each form, and
   waits until it fits. A quota is forgotten after a pause, a call that gets no new one, or an
   upload whose reply leaves out one of its pairs. A batch takes as many of the files offered as fit
   by their planned sizes. That a form is never larger than was planned, which would hold it up or
   fail it needlessly, is only tested.
2. **Refusals.** If the HTTP client returns a reply's headers, its wait is at least each time in an
   error's `Retry-After`, in a 429's `Quota-Reset`, and in that of a 403, 413, 503 or 507 whose
   quota has no room for the upload, or for a `HEAD`, has nothing remaining. That covers numbers
   that are joined by commas. The rate limiter is paused for that long, and every call first waits
   for its turn there. The wait is added to the log before the next call, unless that write fails,
   and only a later wait or a new request replaces it. A run pauses for just what's left of it
   before any call. That the run which was refused waits no longer than it has to is only tested.
   So are dates that are joined by commas, and the libraries' jobs of parsing a time and keeping to
   a pause.
3. **Accepted once.** A request is only recorded as accepted when the latest upload had its key and
   got a 2xx with a quota header. A 200, 201, 202 or 204 with one is recorded, unless that write
   fails. The record accepts just the request's files. An accepted file stays so, and is in no later
   upload. That no other 2xx counts is only tested.
4. **The summary.** Given a listing's names, a ledger and the files that were found unchanged, it
   counts each file once. It names as failed just those that aren't accepted, or that were accepted
   earlier and weren't found unchanged, and marks each that's in an open request as in doubt. A file
   is only judged unchanged if it has the logged size and time, or was read and gave the logged
   digest. Listing the folder, the digests themselves, what the run hands to the summary, the
   reasons and the printed text are only tested.
5. **The parts.** An upload's form is for just the files that the log's ledger has under its key.
   The encoder is given a part for each, in order, with its name and size. Each read of a file is
   followed by a check that its size and time are as listed. The parts' contents, and the bytes
   that go out, are only tested.
6. **Files that may have arrived.** A request stays open, with the same files, until a record ends
   it. No file is in two open requests, and each upload has its request's key in `Idempotency-Key`.
   It's only abandoned if the run was told to resend. It's only recorded as not stored if its latest
   upload got a 400, 415 or 422 with a quota header, or if this run made it and no try can have been
   stored. Such a try was never sent, broke off, or got a 4xx other than 408, or a 503 or 507 with
   `Retry-After`. That a body which broke off can't have been whole is only tested.

Each record is written as a line of JSON and synced before the ledger takes it. Reading the log back
is only tested, so all that a rerun knows rests on tests. So do reading the options, and that a run
gets its files sent at all.

Checked as it runs: each new record agrees with the log, so a new request can't take a file that's
accepted or in doubt. Otherwise the program stops before it writes or sends.

Tested: whole runs against a fake server that enforces its quota, with generated folders and quotas,
a gateway that answers without looking at the key, a sign-in page, lost replies, files that change,
damaged logs, kills, power cuts, a failing disk and two runs at once. test/run.py sends 5,000 files,
and one of 1 GiB, over a real socket, and runs again once their times have changed. test/https.py,
which needs `openssl`, sends a few over https.
