# Reviews

## 2027-01-07, of f10b662

I ran the built tool against scripted servers on loopback, and one on Go's `net/http`. I tried odd
names, times, URLs and patterns; replies that are early, large, cut off or stalled; extreme waits;
counts of requests; tokens in replies and behind a proxy; files and logs that are cut or replaced
during a run; 100 rounds of three runs at once, with kills, lost replies and changing patterns; and
100,000 files in one request. I didn't try https or power cuts. I found two bugs.

### Bugs

1. **A repeat is never settled if the server accepts it without reading its body.**
   - Input: 20 files of 1 MiB, and no options. The server stores the first upload, and its reply is
     lost. When it sees that `Idempotency-Key` again, it answers 201 with the quota headers at once,
     and closes the connection with the body unread. A Go handler does just that if it looks up the
     key first: `if seen[key] { w.WriteHeader(201); return }`.
   - Right: `20 sent, 0 skipped, 0 failed`. The server does all that README.md asks, and the table
     there says that a 201 with a quota header records the files as accepted.
   - Seen: `0 sent, 0 skipped, 20 failed`, each with "a 201 response arrived before the whole
     request body was sent (it may have arrived)". A rerun ended the same way, after eleven 201s in
     all. `--resend`, which the tool then advises, made the server store all 20 twice. It also fails
     with 20 files of 50 kB, and works with 20 of 10 kB.

2. **An excluded entry that can't be looked up keeps its whole folder from being sent.**
   - Input: card/ has box/a.tif, box/bad.tmp, box/c.tif and z.tif. Looking up bad.tmp gives an I/O
     error, as on a damaged card. I had no such card, so I injected the error:

         strace -f -o trace.txt -P bad.tmp -e inject=newfstatat,statx:error=EIO \
           tmp/main card URL --exclude '*.tmp'

   - Right: `3 sent, 0 skipped, 0 failed, 1 excluded`, and exit 0. README.md says that an excluded
     entry never fails, and the ticket that the rest of the folder goes up without it.
   - Seen: `failed box: can't list the folder: …`, `1 sent, 0 skipped, 1 failed, 0 excluded`, and
     exit 1. a.tif and c.tif weren't sent. With bad.tmp directly in card/, the run sent nothing and
     exited with 2. Neither message names bad.tmp.

### For the owner to decide

I saw each of these. They follow README.md or NOTES.md, or lie outside both, but could hurt a user.

- **A run can wait for ever on a server that gives requests back one at a time.** It had a burst of
  5, one more every 2 s, and a reset that named the next one. After four uploads, each ask used up
  the request that it had waited for: 19 asks in 40 s, and no file. README.md asks for a reset that
  renews the burst, but nothing tells the user that this server's doesn't.
- **A file can go unsent with exit 0.** One that's named in its folder, but whose lookup says that
  it's missing (injected as above, with ENOENT), is in no count. One with new contents and the
  logged size and time is skipped. One in doubt that has left the folder isn't mentioned.
- **`--resend` with `--exclude` can store the excluded file twice,** as NOTES.md's open question
  says. The later run sends it with no warning.
- **A request in doubt can't be repeated if only a file's time has changed,** as in a copied folder,
  though an accepted file survives that. Only `--resend` gets past it.
- **A token that's quoted with HTML's escapes is printed and logged,** as an error page might have
  it: `sec/ret+1=` came out as `sec&#x2F;ret&#43;1=`. One that's URL-escaped twice is printed too.
- **A full server is tried again for every batch.** With a 507 to each upload, 60 files took 75 s
  and all ended in doubt. At that rate 5,000 take over an hour and a half.
- **A rerun ignores a refusal if the run was killed while its body was arriving.** It sent 1 s into
  a `Retry-After` of 30.
- **A reset in Unix milliseconds is a wait of 36,000 years,** which reruns keep until the log is
  edited.
- **Another run's `--log` in the folder is uploaded,** as when one folder goes to two servers.
