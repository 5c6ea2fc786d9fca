# Notes

## Rules that must always hold
**For a photographer**

1. Whether my file is accepted never depends on the order of the checks, and it's never rejected because of what was kept.
2. If a pointer in my file loops or leads outside it, I'm told so, with the pointer's offset.
3. If I'm told that a section is malformed, that section is.
4. If my file fails a check, I hear why before I've sent the bulk of it. The check that costs the fewest bytes for each failure that it finds goes first.
5. I'm never asked for a byte that my file doesn't have, that I've already sent in this upload, or that was kept for it.
6. Once my name has been published by someone else, I'm asked for nothing beyond the request that's already under way.
7. A published file passed every check under the policy then in force, and is exactly what I sent. Nobody sees a part of one, or a mix of two. If I offer a digest and hear `PUBLISHED`, it has that digest.
8. Once I'm told that my file is published, no crash loses it and no other upload replaces it.
9. My kept bytes are never pushed out to make room for an upload that can't be kept.

**For an operator**

10. After any number of reloads, a new offer is judged by the last valid policy file alone. A bad one never stops my running server, and never changes any setting.
11. Damaged counts never keep the server from starting, and never cost a published file.
12. Two servers never serve one data folder, even if I replace it while one runs.
13. The server never removes or changes a file of mine, outside the places that README.md lists as its own.

## Other rules

### Callers
- Anyone who can reach the port can publish, take a name, fill the disk, keep others out with idle uploads for a minute at a time, push kept uploads out with their own, and sway the order of the checks. Anyone who knows a file's name, size and digest can make its upload hear `busy` or `stale`. None of that changes what the checks make of a file.
- An upload is cut off after 60 s of silence, and about 4 s after SIGTERM. A shutdown then waits for the disk to save what's to be kept.

### Offers
- An offer hears the first of these that applies: `busy`, a size that's too short or too large, `name-taken` and `no-room`. If the data folder is away or data/published can't be made, it hears about its size or else `ERROR storage`, and what was kept for it stays.
- An upload is in progress until the server has seen it end and has saved what it keeps, so a retry after a connection that died silently can hear `busy` for a minute.
- A file that's larger than the disk's free space gets `no-room`, and what was kept for it stays. Space isn't reserved, so uploads that run together can still fill the disk, and get `storage`.
- A file that's already published with the offered size and digest isn't checked again, whatever the policy is now, though `too-large` comes first. It's read in full for each such offer. A link in its place is `name-taken`.

### Verdicts
- A file with several faults is told about one. Which one can depend on the order of the checks.
- Two pointers to the same directory or section are an `overlap`, and so is one into the header. It's a `pointer-loop` if a `DIR ` pointer leads back into the header, or into a directory on the way to it.
- Parts with unknown tags, and bytes that no pointer leads to, are limited only by `max_file_bytes`. The latter are published as they were sent, with no checksum.
- After the checks, damage is reported at the end of the request that has the damaged part's last byte, so pixels that are all in one part can't be rejected early.
- After `ERROR storage` or no verdict at all, the file may have been published.

### Names
- A name is never freed, unless the operator removes or archives the file.
- An upload that loses its name answers the request that it holds, and hears of any fault that's found in that answer, which after the last request includes `wrong-digest`. Otherwise it gets `name-taken`, and leaves nothing behind. Directories are judged a level of the tree at a time, so a fault in a level that needs more requests isn't found.

### Kept bytes
- A resumed upload that ends in `ERROR storage` loses what was kept before, so a disk that fills partway costs the whole upload.
- A resumed upload hears `stale` even if the fault is in the bytes that it has just sent.
- Expiry goes by the wall clock, and a resume that brings no new bytes doesn't put it off. After a crash, it runs from the last byte that was saved.
- Kept bytes whose name the operator has put in data/published are removed at the next start, reload or offer of that name, or when their room is needed.
- Kept bytes that can't be removed are logged, and left until the next start. If data/kept can't be listed, a start logs that, and resumes nothing.

### Reloads
- A new policy takes effect just before `policy reloaded`. A rejection that was decided before that line may arrive after it.
- An upload that the new policy rules out answers the request that it holds, and is rejected in place of its next request for the bulk, or of `PUBLISHED`. A lost name comes first, unless the reload comes while the file is hashed.
- A link to an ordinary file can be reloaded, and a pipe can be read at the start. Signals that come together may share one reload.

### The checks' counts
- An upload is counted once, under the policy in force when its checks finish. A later rejection by a new policy isn't counted.
- A malformed section counts as a failure of the check that it was read for. An upload isn't counted at all if it has a damaged description, if it's cut off or loses its name before its checks have finished, even during their last request, or if the data folder is away.
- A check's counts are halved when it has run 1,000 times, and aren't reset when the policy changes.
- An upload goes on even if the counts can't be saved. Counts that are damaged while the server runs are only discarded at its next start, even with `DATA_THERE=1`. Any other failure to open them stops the server, and discards nothing.

### The data folder
- While data/published can't be made, an upload that's already under way goes on, and only hears `ERROR storage` if the folder still can't be made after its last byte.
- While the data folder is away, an upload still hears of a fault in the answer that's under way. What has expired is removed once the folder is back. The drafts of uploads that end meanwhile, and what a reload rules out, stay in the old folder until a server next starts there.
- Published files, and the folders that the server makes on the way to them, get the server's umask, so that a web server can read them. For a resumed upload, that's the umask when it began. A folder that's already there keeps its mode.
