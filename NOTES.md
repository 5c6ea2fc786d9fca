# Notes

## Open questions
None.

## Rules that must always hold
1. Whether my file is accepted never depends on the order of the checks.
2. I'm never asked for the same byte twice in one upload, or for a byte that my file doesn't have.
3. If a pointer in my file loops or leads outside it, I'm told so, with the pointer's offset.
4. If my file fails a check, I hear why before I've sent the bulk of it. The check that costs the fewest bytes for each failure that it finds goes first.
5. A published file passed every check and is exactly what I sent. Nobody sees a part of one.
6. Once I'm told that my file is published, no crash loses it and no other upload replaces it.
7. Once my name has been published by someone else, I'm asked for nothing beyond the request that's already under way.
8. Damaged counts never keep the server from starting, and never cost a published file.
9. Two servers never serve one data folder, even if I replace it while one runs.
10. If I'm told that a section is malformed, that section is.
11. If I offer a digest and hear `PUBLISHED`, the published file has that digest. It's never a mix of two files.
12. My file is never rejected because of what was kept, and never published unless it passes the policy now in force.
13. When I resume, I'm not asked again for a byte that was kept.
14. A bad policy file never stops my running server, and never changes any setting.
15. After any number of reloads, a new offer is judged by the last valid file alone.
16. The server never removes or changes a file of mine, outside the places that README.md lists as its own.
17. My kept bytes are never pushed out to make room for an upload that can't be kept.

## Other rules
- There's no sign-in. Anyone who can reach the port can publish, take a name, fill the disk, keep others out with idle uploads for a minute at a time, and sway the order of the checks, though never a verdict.
- Publishing means that the file appears, whole, in a folder that the site can serve. This server has no way to download or remove one.
- The site has README.md's eight checks, with its defaults. None ties a color space to a number of channels.
- A file with several faults is told about one. Which one can depend on the order of the checks.
- Two pointers to the same directory or section are an `overlap`, and so is one into the header. It's a `pointer-loop` if a `DIR ` pointer leads back into the header, or into a directory on the way to it.
- Parts with unknown tags, and bytes that no pointer leads to, are limited only by `max_file_bytes`. The latter are published as they were sent, with no checksum.
- After the checks, the rest of a file is asked for from front to back. Damage is reported at the end of the request that has the damaged part's last byte, so pixels that are all in one part can't be rejected early.
- No name is held, so of several uploads with one name, the first to finish gets it. A name is never freed, unless the operator removes or archives the file.
- An upload that loses its name answers the request that it holds, and hears of any fault that's found in that answer. Otherwise it gets `name-taken`, and leaves nothing behind. Directories are judged a level of the tree at a time, so a fault in a level that needs more requests isn't found.
- An upload is cut off after 60 s of silence, and about 4 s after SIGTERM. A shutdown then waits for the disk to save what's to be kept.
- A resumed upload that ends in `ERROR storage` loses what was kept before, so a disk that fills partway costs the whole upload.
- After `ERROR storage` or no verdict at all, the file may have been published. A second try then gets `PUBLISHED` if it has the digest, and otherwise `name-taken`.
- A file that's already published with the offered size and digest isn't checked again, whatever the policy is now, though `too-large` comes first. It's read in full for each such offer, and synced before the answer. A link in its place is `name-taken`.
- `busy` comes before `name-taken`. An upload is in progress until the server has seen it end and has saved what it keeps, so a retry after a connection that died silently can hear `busy` for a minute.
- The digest is tested last, so `wrong-digest` takes the place of `name-taken` if the name was lost during the last request.
- A resumed upload hears `stale` even if the fault is in the bytes that it has just sent. One that brings no new bytes doesn't put off their expiry, which goes by the wall clock. After a crash, it runs from the last byte that was saved.
- Anyone who knows a file's name, size and digest can make its upload hear `busy` or `stale`, and anyone can push kept uploads out with their own. Neither changes a verdict.
- An upload that the new policy rules out answers the request that it holds, and is rejected in place of its next request for the bulk, or of `PUBLISHED`. A lost name comes first, unless the reload comes while the file is hashed. If it was resumed, it hears `stale`, unless it's `too-large`.
- An upload is counted once, under the policy in force when its checks finish. A later rejection by a new policy isn't counted.
- A new policy takes effect just before `policy reloaded`. That line waits for files that had passed the old one and were already being synced and renamed, so none appears after it. A rejection that was decided before the line may arrive after it.
- Only an ordinary file, or a link to one, is reloaded, though a pipe can be read at the start. With no `--policy`, SIGHUP is answered with `policy not reloaded`. Signals that come together may share one reload.
- Kept bytes whose name the operator has put in data/published are removed at the next start, reload or offer of that name, or when their room is needed.
- Kept bytes that can't be removed are logged, and left until the next start. If data/kept can't be listed, a start logs that, and resumes nothing.
- An offer that's refused because data/published can't be made keeps what was kept for it, and one that's too large or too short still hears that. An upload that's already under way goes on, and only hears `ERROR storage` if the folder still can't be made after its last byte.
- While its data folder is away, a server still rejects a file for its size, or for a fault in the answer that's under way, and counts no checks. Any other offer hears `ERROR storage`, and keeps what was kept for it. What has expired is removed once the folder is back. The drafts of uploads that end meanwhile, and what a reload rules out, stay in the old folder until a server next starts there.
- A file that's larger than the disk's free space gets `no-room` at once. Space isn't reserved, so uploads that run together can still fill the disk, and get `storage`.
- A malformed section counts as a failure of the check that it was read for, but an upload with a damaged description, or one that's cut off or loses its name before its checks have finished, even during their last request, isn't counted at all. A check's counts are halved when it has run 1,000 times, and aren't reset when the policy changes.
- An upload goes on even if the checks' counts can't be saved. Counts that are damaged while the server runs are only discarded at its next start.
- Counts are only discarded if the store refuses them as damaged. Any other failure to open the data stops the server, and discards nothing. With `DATA_THERE=1`, damaged counts are discarded too, but missing ones stop it.
- data/tallies.damaged exists while the counts are being discarded. A start that finds it discards them again.
- Published files, and the folders that the server makes on the way to them, get the server's umask, so that a web server can read them. For a resumed upload, that's the umask when it began. A folder that's already there keeps its mode. Unfinished files are private.
