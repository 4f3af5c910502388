# Notes

## Open questions
- **Which quota headers does the server send?** SPEC.md names none. The tool reads
  `Quota-Files-Remaining`, `Quota-Files-Limit`, `Quota-Bytes-Remaining`, `Quota-Bytes-Limit`,
  `Quota-Reset` and `Retry-After`, and asks for them by `HEAD`. It sends no file to a server that
  gives no quota, since it may just be misreading that server. The names are in src/quota.stet.
- **Does the server take a request whole or not at all?** The tool supposes so, and reads no
  results for single files from a reply's body.
- **Does the server honor `Idempotency-Key`?** If a reply is lost, the request is repeated under
  its key. The log counts its files once either way, but a server that ignores the key may store
  them twice.
- **Should a file that has changed since it was accepted be sent again?** "Exactly once" is read as
  once for each path, so it's skipped with a warning.

## Rules that must always hold
1. No request has more files or more bytes than the latest quota headers have left.
2. After a refusal for quota, nothing is sent before the reset time that it gave, even by a rerun.
3. No file is recorded as accepted twice, or without the server's word, and a rerun skips it.
4. Every file is counted once in the summary, as sent, skipped or failed, and a failed one has its
   reason, which is the server's if the server gave one.
5. A request's parts are exactly the files that the log lists for it, in that order.
6. A file that may have arrived is only sent again in the same request, under the same key, unless
   the user says otherwise.
