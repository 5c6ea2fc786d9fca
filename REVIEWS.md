# Reviews

## 2027-01-09, at 2f3e8b7
**No bug found.**

### What was tried, on the built programs
- **Reloads:** 45 odd or bad policy files; a policy behind a link that's repointed, in a folder that's swapped, and replaced by a rename; SIGHUP with every slot taken, during a shutdown and in the middle of an upload.
- **Races:** 12 clients for 70 s, sharing names and hanging up at random, through good and bad reloads, 12 SIGTERMs and 6 kills. No byte was asked for twice on a connection, every confirmed file was exact, and none that a policy refused appeared after its `policy reloaded`.
- **What's kept:** `max_kept_bytes` at a file's size and one below, a resume after a timeout, and 20,000 kept uploads. The server restarted on those in 0.4 s, and a reload removed them in 4 s.
- **Sizes:** 16 GiB in 9,990 strips, with a reload at 50%, a cut at 90% and a restart. It was published with 61,529 bytes sent again, and the resume took 17 s and about 6 MB. Also 10,000 pointers with descriptions of nearly 1 MiB.
- **Odd input:** a plate inside a plate, CRLF and Unicode blanks in credits, names of 200 and 201 characters, a dangling link under a name, a client that sends 100 bytes every 10 s or half-closes, and the client given a pipe, a folder or its own published file.

A full disk, a slow disk and a power failure weren't tried.

### For the owner to decide
Each of these was seen. None breaks a rule, and README.md or NOTES.md allows the first five, but they could hurt someone.

1. **A policy that's valid but mistaken destroys uploads, and mending it doesn't bring them back.** After a reload with `{"color_spaces": ["srgb"]}`, an upload with a digest and one byte to go heard `REJECTED color`. Another, with 15 of its 16 MB kept, was offered again and heard `stale`. Once the policy was put right, both began at `SEND 0+32`. Should bytes stay kept when only the policy refuses them? This goes with NOTES.md's open question.
2. **A word in `bit_depths` can load as base64, and shut the site.** `{"bit_depths": "8/16"}` gets `policy reloaded`, and a good file then hears `the site takes 243, 253, 122`. `"8bit"`, `"both"` and `"auto"` load too. `"16"` is refused, but with `must be a string in base64`, and no mention of a list. Drop base64?
3. **A stranger can push out everything that's kept with under 1 KB.** Four callers each offered 16 GiB, sent 202 bytes to pass the checks, and hung up. That filled the default 64 GiB, and a photographer's 15 MB was discarded. Count the bytes that have arrived, instead of SIZE?
4. **A file that's published can be called rejected.** Publish one, lower `max_file_bytes` below its size, and send it again, as a client does if it missed the verdict. It prints `REJECTED too-large` and exits with 3, while the file stays public. Answer `PUBLISHED` first?
5. **Some gaps from before remain.** A 1 MB image followed by 50 MB that no pointer leads to was published. With 256 file descriptors, 39 paused uploads made the next caller hear `busy`.
6. **`STET_UNKNOWN_KEYS=warn` lets a mistyped setting through,** and the log's line for such a mistake suggests setting it. With it, reloading `{"min_sid": 5000}` over `{"min_side": 5000}` got a warning and `policy reloaded`, and a 1000x1000 image was published. Ignore that variable?

## 2027-01-09, at 33efb8b
**Two bugs found.** Neither publishes a wrong file, or loses a published one.

### Bugs
1. **An upload whose name is already published pushes out someone else's kept bytes as it's cut off.**
   - **Input:** Start with `{"max_kept_bytes": 300000000}`. Offer the default sample with its digest as `a`, send 100,000,000 bytes of pixels and hang up. Do the same as `b`. Do the same as `c`, but leave that connection open, partway through a request. Publish another file as `c`, such as the sample with `--creator Bo`. Now hang up the first `c`, and offer `a` again.
   - **Right answer:** `a` resumes, at `SEND 99942432+16777216`. README.md says that nothing stays kept for a name that's published, and `a` and `b` total 288,135,644 bytes, which is within the limit. Neither has expired, been rejected or lost its name.
   - **What it did:** `a` heard `SEND 0+32`, and sent all 144,067,822 bytes again. Only `b` was left in data/kept, so `a` was discarded to make room for nothing. The same happens if `c` ends by a timeout or SIGTERM. If `c` finishes its answer instead, or the server is killed, both `a` and `b` resume.
2. **Two servers serve one data folder, if it's replaced while the first is running.**
   - **Input:** Start a server. Run `mv data old`, and start a second on another port, from the same place. Upload a good file to each. `rm -rf data` does the same, and so does repointing `data` if it's a link.
   - **Right answer:** Only one of them uses the new `data`, since NOTES.md's rule 9 says that two servers never serve one data folder. The second could exit with 3, or the first could keep to its old folder, or stop taking uploads.
   - **What it did:** Both said `PUBLISHED`, and both files were in the new data/published. Restarting the second then destroyed an upload with no digest that was under way at the first, which sent the rest of its file and heard `ERROR storage`.

### What was tried, on the built programs
- **A failing disk:** 558 runs in which one file system call failed, or the server was killed at it, as an upload was cut off, resumed and offered again. They covered up to the first 44 calls of each kind. Every published file was exact, none was rejected, and another kept upload always resumed. Uploads also went on while the counts couldn't be written, or had been removed.
- **A full or slow disk,** both imitated at the system calls: a restart with no space left, syncs of 40 and 70 s, and a hang-up, a reset and SIGTERM during slow writes. Each of those three lost under 64 KiB.
- **Verdicts:** 1,500 files with known faults, random trees, strips and gaps, cut off at random for 763 resumes. Each got a right verdict, and no byte was asked for twice on a connection. A check that kept failing moved to the front, and stayed there after a kill.
- **Running it:** `nohup`, a blocked SIGHUP, a standard error that can't be written, limits up to 2^64, odd `--data` paths, links in the data folder, and SIGTERM with every slot taken.
- **The client:** a server whose lines are wrong or cut short, signals between retries, an empty file and bad names.

A real power failure still hasn't been tried.

### For the owner to decide
Each of these was seen.

1. **A first start silently deletes whatever is already in the folder's `incoming` and `kept`.** With `--data site`, my own site/incoming/wedding/one.plate and site/kept/one.plate were gone, with no line in the log. The folder is meant for the server's files, but README.md gives no warning, and never names data/incoming. The server also won't start if data/published is a link out of its folder, which invites pointing `--data` at a site's own. Refuse a folder that has files which the server didn't make?
2. **Moving data/published away makes every upload fail after its last byte,** until a restart. After `mv data/published archive`, the client with `--retries 2` sent 432,203,466 bytes of a 144 MB file, and heard `ERROR storage` three times. The log says that the draft is what's missing. Make the folder again, or refuse at the offer?
3. **Emptying data/kept isn't quite "without harm" while the server runs.** An upload with a digest that was under way was still asked for all the rest, heard `ERROR storage`, and began again from nothing. Say so in README.md?
4. **A shutdown on a full disk loses what was kept before.** A resumed upload whose bytes had all been written heard `ERROR storage` at SIGTERM, since its progress couldn't be saved, and its earlier 2 MB went too. The settled rule on `ERROR storage` allows that, but a kill would have kept them. Fall back to the last save?
