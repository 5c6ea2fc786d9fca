# Reviews

## 2027-01-09, at 2f3e8b7
**No bug found.**

### What was tried, on the built programs
- **Reloads:** 45 odd or bad policy files; a policy behind a link that's repointed, in a folder that's swapped, and replaced by a rename; SIGHUP with every slot taken, during a shutdown and in the middle of an upload.
- **Races:** 12 clients for 70 s, sharing names and hanging up at random, through good and bad reloads, 12 SIGTERMs and 6 kills. No byte was asked for twice on a connection, every confirmed file was exact, and none that a policy refused appeared after its `policy reloaded`.
- **What's kept:** `max_kept_bytes` at a file's size and one below, a resume after a timeout, and 20,000 kept uploads. The server restarted on those in 0.4 s, and a reload removed them in 4 s.
- **Sizes:** 16 GiB in 9,990 strips, with a reload at 50%, a cut at 90% and a restart. It was published with 61,529 bytes sent again, and the resume took 17 s and about 6 MB. Also 10,000 pointers with descriptions of nearly 1 MiB.
- **Odd input:** a plate inside a plate, CRLF and Unicode blanks in credits, names of 200 and 201 characters, a dangling link under a name, a client that sends 100 bytes every 10 s or half-closes, and the client given a pipe, a folder or its own published file.

A full disk, a slow disk and a power failure weren't tried.

### For the owner to decide
Each of these was seen. None breaks a rule, and README.md or NOTES.md allows the first five, but they could hurt someone.

1. **A policy that's valid but mistaken destroys uploads, and mending it doesn't bring them back.** After a reload with `{"color_spaces": ["srgb"]}`, an upload with a digest and one byte to go heard `REJECTED color`. Another, with 15 of its 16 MB kept, was offered again and heard `stale`. Once the policy was put right, both began at `SEND 0+32`. Should bytes stay kept when only the policy refuses them? This goes with NOTES.md's open question.
2. **A word in `bit_depths` can load as base64, and shut the site.** `{"bit_depths": "8/16"}` gets `policy reloaded`, and a good file then hears `the site takes 243, 253, 122`. `"8bit"`, `"both"` and `"auto"` load too. `"16"` is refused, but with `must be a string in base64`, and no mention of a list. Drop base64?
3. **A stranger can push out everything that's kept with under 1 KB.** Four callers each offered 16 GiB, sent 202 bytes to pass the checks, and hung up. That filled the default 64 GiB, and a photographer's 15 MB was discarded. Count the bytes that have arrived, instead of SIZE?
4. **A file that's published can be called rejected.** Publish one, lower `max_file_bytes` below its size, and send it again, as a client does if it missed the verdict. It prints `REJECTED too-large` and exits with 3, while the file stays public. Answer `PUBLISHED` first?
5. **Some gaps from before remain.** A 1 MB image followed by 50 MB that no pointer leads to was published. With 256 file descriptors, 39 paused uploads made the next caller hear `busy`.
6. **`STET_UNKNOWN_KEYS=warn` lets a mistyped setting through,** and the log's line for such a mistake suggests setting it. With it, reloading `{"min_sid": 5000}` over `{"min_side": 5000}` got a warning and `policy reloaded`, and a 1000x1000 image was published. Ignore that variable?
