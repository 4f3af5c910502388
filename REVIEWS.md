# Reviews

## 2027-01-07, of f10b662

I ran the built tool against scripted servers on loopback, and one on Go's `net/http`. I tried odd
names, times, URLs and patterns; replies that are early, large, cut off or stalled; extreme waits;
counts of requests; tokens in replies and behind a proxy; files and logs that are cut or replaced
during a run; 100 rounds of three runs at once, with kills, lost replies and changing patterns; and
100,000 files in one request. I didn't try https or power cuts. I found two bugs.

### Bugs

1. **A repeat is never settled if the server accepts it without reading its body.**
   - Input: 20 files of 1 MiB, and no options. The server stores the first upload, and its reply is
     lost. When it sees that `Idempotency-Key` again, it answers 201 with the quota headers at once,
     and closes the connection with the body unread. A Go handler does just that if it looks up the
     key first: `if seen[key] { w.WriteHeader(201); return }`.
   - Right: `20 sent, 0 skipped, 0 failed`. The server does all that README.md asks, and the table
     there says that a 201 with a quota header records the files as accepted.
   - Seen: `0 sent, 0 skipped, 20 failed`, each with "a 201 response arrived before the whole
     request body was sent (it may have arrived)". A rerun ended the same way, after eleven 201s in
     all. `--resend`, which the tool then advises, made the server store all 20 twice. It also fails
     with 20 files of 50 kB, and works with 20 of 10 kB.

2. **An excluded entry that can't be looked up keeps its whole folder from being sent.**
   - Input: card/ has box/a.tif, box/bad.tmp, box/c.tif and z.tif. Looking up bad.tmp gives an I/O
     error, as on a damaged card. I had no such card, so I injected the error:

         strace -f -o trace.txt -P bad.tmp -e inject=newfstatat,statx:error=EIO \
           tmp/main card URL --exclude '*.tmp'

   - Right: `3 sent, 0 skipped, 0 failed, 1 excluded`, and exit 0. README.md says that an excluded
     entry never fails, and the ticket that the rest of the folder goes up without it.
   - Seen: `failed box: can't list the folder: …`, `1 sent, 0 skipped, 1 failed, 0 excluded`, and
     exit 1. a.tif and c.tif weren't sent. With bad.tmp directly in card/, the run sent nothing and
     exited with 2. Neither message names bad.tmp.

### For the owner to decide

I saw each of these. They follow README.md or NOTES.md, or lie outside both, but could hurt a user.

- **A run can wait for ever on a server that gives requests back one at a time.** It had a burst of
  5, one more every 2 s, and a reset that named the next one. After four uploads, each ask used up
  the request that it had waited for: 19 asks in 40 s, and no file. README.md asks for a reset that
  renews the burst, but nothing tells the user that this server's doesn't.
- **A file can go unsent with exit 0.** One that's named in its folder, but whose lookup says that
  it's missing (injected as above, with ENOENT), is in no count. One with new contents and the
  logged size and time is skipped. One in doubt that has left the folder isn't mentioned.
- **`--resend` with `--exclude` can store the excluded file twice,** as NOTES.md's open question
  says. The later run sends it with no warning.
- **A request in doubt can't be repeated if only a file's time has changed,** as in a copied folder,
  though an accepted file survives that. Only `--resend` gets past it.
- **A token that's quoted with HTML's escapes is printed and logged,** as an error page might have
  it: `sec/ret+1=` came out as `sec&#x2F;ret&#43;1=`. One that's URL-escaped twice is printed too.
- **A full server is tried again for every batch.** With a 507 to each upload, 60 files took 75 s
  and all ended in doubt. At that rate 5,000 take over an hour and a half.
- **A rerun ignores a refusal if the run was killed while its body was arriving.** It sent 1 s into
  a `Retry-After` of 30.
- **A reset in Unix milliseconds is a wait of 36,000 years,** which reruns keep until the log is
  edited.
- **Another run's `--log` in the folder is uploaded,** as when one folder goes to two servers.

## 2027-01-07, of 4525383

A second look at the same code, where the review above didn't look. I ran the built tool over https
(TLS 1.2 and 1.3) and http, on loopback. I tried 288 refusals that come before or during the body;
odd headers and 1xx replies; servers that read 20 kB a second; signals in mid-upload; about 500
errors and kills, each at one system call and followed by a rerun; linked, deep and nested folders;
a planted log that names files outside the folder; names that could collide; a file of 5 GiB;
200,000 files; and gateways that fail after passing an upload on. I didn't try power cuts or a FAT
card. I found one bug, and didn't try the two above again.

### Bugs

1. **A gateway's 503 with `Retry-After` gets files stored twice, with exit 0.**
   - Input: 20 files, and no options. The server keeps to README.md, and stores each key once. It
     stores the first upload, but is slow to answer. A gateway in front of it gives up, and answers
     `503 Backend fetch failed` with `Retry-After: 5` and no quota header. I used Go's reverse proxy,
     set to answer so. From memory, it's also Varnish's default reply to a backend's timeout.
   - Right: the tool waits 5 s and repeats the request under its key, so the server has 20 files.
     NOTES.md's rule 6 says that a file that may have arrived is only sent again under the same key,
     and README.md that a reply with no quota header may be a gateway's. The tool gets this right
     for the same 503 without `Retry-After`, and for a 504 with it.
   - Seen: it logged the request as `not_stored`, and sent the files under a new key. It printed
     `20 sent, 0 skipped, 0 failed` and exited with 0, and the server had 40. When every upload got
     that 503, the run didn't stop at `--tries`. After 58 s the server had each file 12 times.
   - Item 6 of what README.md calls proved allows this, so the claims won't object to it.

### For the owner to decide

I saw each of these. They follow README.md or NOTES.md, or lie outside both, but could hurt a user.

- **A 409 to a first try is taken as not stored.** A gateway that retries by itself may get one for
  a key that's still being handled. The batch was halved under new keys, and 20 files became 40,
  with exit 0.
- **One file that draws a 500 holds back its whole batch, in every run.** The other 19 weren't sent
  by a rerun, by `--resend`, or by excluding that file. `--resend --batch 1` sent them, but nothing
  suggests it, or says which file is at fault.
- **An emptied log is taken for a new one,** and every file is sent again with no warning. Each run
  replaces the log, which is on the card by default, and `stet doc io.save` says that on FAT or
  exFAT a power cut just then can lose it.
- **README.md's `--exclude 'Icon?'` also leaves out a folder named `Icons`.** Its 50 files counted as
  one excluded entry, with exit 0. Nothing lists what was excluded.
- **`--resend` gives up the keys even if it can't reach the server.** That run's failures no longer
  said "it may have arrived", and the next plain run stored the files twice.
- **Two quotas in repeated headers are mixed.** With 20 files a second used up, and 90,000 of the
  day's left, the run began to wait for the day's reset, 86,400 s away.
- **A `Retry-After` date in `UTC`, `+0000` or ISO form counts as no time.** None is an HTTP date, but
  Go's `time.RFC1123` writes the first. The tool sent 1 s into a refusal of 5 s.
- **A file that's alone in a request fails if a 403 says that the quota is used up,** as when another
  client took it. The run waited for the reset, and went on without that file.
- **A 403 to every upload is halved to the end.** For a read-only account, 200 files took 390
  uploads, and each was sent five or six times.
- **A secret in the URL's query is printed and logged** if a reply quotes it, as in
  `Cannot POST /up?key=…`.
- **`https_proxy` and `http_proxy` are ignored,** and README.md doesn't say so.
