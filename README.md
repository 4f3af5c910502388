# bulk-upload

Sends a folder's files to a server as multipart form uploads, several to a request, within the quota
that the server's headers state. It keeps a log, so a rerun skips what was accepted.

Build it with `stet release -o out/bulk-upload`, and keep the files in out/ together. Then, with
your server's address:

    out/bulk-upload scans http://localhost:8080/upload
    out/bulk-upload --batch 50 --log card.log scans http://localhost:8080/upload

It ends with the files that failed, and a summary:

    failed box 2/0417.tif: HTTP 422: not a scan
    1830 sent, 412 skipped, 1 failed

It exits with 0 if no file failed, 1 if any did, 2 if it couldn't start, and 3 if it couldn't print
the summary. It's safe to stop it at any time and run it again. `--help` lists the options.

The log is FOLDER/.upload-log.jsonl, or the file that `--log` names, which a read-only folder needs.
It has a line of JSON for each request, with its files in order, and one for what became of it.

## What the server has to do

Each upload is a `POST` with a part named `file` for each file, whose file name is its path below
the folder. The server takes a request whole or not at all, and stores it once for each
`Idempotency-Key`. Its replies, including those to a `HEAD` of the same address, have these headers.
Either of the pairs may be left out.

| Header | Holds |
|-|-|
| `Quota-Files-Remaining`, `Quota-Files-Limit` | The files that are left, and those in a full burst |
| `Quota-Bytes-Remaining`, `Quota-Bytes-Limit` | The same for bytes of request bodies |
| `Quota-Reset` | When the burst is renewed, as seconds from now or an HTTP date |

| Reply | What the tool does |
|-|-|
| 200, 201, 202, 204 | Records the files as accepted |
| 429 with `Retry-After` or `Quota-Reset`; 403, 413, 503 or 507 with `Retry-After` | Sends nothing until then, asks for the quota, and goes on |
| 429 with neither | Backs off, and stops after `--tries` |
| 401, 404, 405, 410 | Stops, and reports the files that are left as failed |
| Any other 4xx but 408 | Halves the batch until the files at fault are alone, and reports those with the reply's text |
| Anything else, or none | Repeats the request under its key. After `--tries`, its files fail with "it may have arrived", and the next run repeats it |

If such a request can't be settled, say because one of its files has since changed, `--resend` sends
its files afresh. The server may then have them twice.

## What's proved, checked and tested

Proved:
- A batch is given no more files or bytes than a quota has left, and as many of those offered as
  fit. Reading the quota from the headers, and working out each file's bytes, are only tested.
- When a reply is read as asking for a wait, the rate limiter is paused for at least that long, and
  every call first waits for its turn there. Reading the time, and waiting for it in a rerun, are
  only tested.
- A request is only recorded as accepted when the latest upload had its key and was judged
  accepted, which takes a 2xx.
- In the log's ledger, that record accepts just the request's files. An accepted file stays so, and
  is in no open request, and no file is in two. Writing and reading the log are only tested.
- The summary counts each listed file once, and names as failed just those that aren't accepted.
  Listing the folder, and the reasons, are only tested.
- Before each upload, a form is made from the files that the ledger has for its key, in order. That
  the request's parts are those files is only tested.

Checked as it runs: each upload's file count and real size fit the latest quota, and each new record
agrees with the log. Otherwise the program stops before it sends or writes.

Tested: whole runs against a fake server that enforces its quota, with generated folders and quotas,
lost replies, kills, power cuts, a failing disk and two runs at once. test/run.py sends 5,000 files,
and one of 1 GiB, over a real socket. No test uses https.
