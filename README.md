# Rejecting bad uploads early

This is a TCP server for a site that takes large image files from photographers. It saves them from sending a huge file only to learn that its dimensions or its color description are unacceptable.

The server asks for a file's most revealing parts first. It follows the file's pointers with range requests, and runs the site's checks in order of how often they fail for the bytes that they cost. A bad file is rejected with a reason, often after a few hundred bytes. A good one is collected, with no byte sent twice, and published. That means that it appears, whole, in a folder that the site can serve, since this server has no way to download or remove one. An upload that's cut off can be resumed.

The files are *plates*, in a format that was invented for this project and is described below.

## A first upload
Build the server, a client and a writer of sample files, and then start the server:

    stet build
    stet build src/send/main.stet -o tmp/send
    stet build src/sample/main.stet -o tmp/sample
    tmp/main --listen 127.0.0.1:7070

It's ready once it prints `listening on 127.0.0.1:7070`. The warnings of a first start, about its data and backups, can wait. In another terminal, write a file of 144 MB and send it:

    $ tmp/sample tmp/dune.plate
    $ tmp/send tmp/dune.plate --to 127.0.0.1:7070
    PUBLISHED dune.plate
    sent 144,067,822 of 144,067,822 bytes

The file is now at data/published/dune.plate. One with the wrong color space, or with a pointer that loops, is rejected before any of its pixels is sent:

    $ tmp/sample tmp/print.plate --color CMYK
    $ tmp/send tmp/print.plate --to 127.0.0.1:7070
    REJECTED color the color space is CMYK, but the site takes sRGB, Adobe RGB, Display P3, ProPhoto RGB, Gray
    sent 2,282 of 144,067,822 bytes

    $ tmp/sample tmp/knot.plate --flaw loop-back
    $ tmp/send tmp/knot.plate --to 127.0.0.1:7070
    REJECTED pointer-loop the pointer at offset 144067822 loops back to the directory at offset 144067726
    sent 152 of 144,067,846 bytes

Stop the server with Ctrl-C.

### The client
`tmp/send FILE --to HOST:PORT` offers the file under its own name, or under the one that `--name NAME` gives. It exits with 0 if the file is published, 3 if it's rejected, 2 for a bad option and 1 for any other failure.

It always sends the file's digest, so running it again resumes the upload. With `--retries N` it tries up to N more times by itself, 5 seconds apart, after a failed or lost connection or any `ERROR` but `bad-request`. Each try that ends with neither `PUBLISHED` nor `REJECTED` gets a line on standard error. The server's last line and the exit code are the last try's, and `sent` totals them all. If the last try's connection fails, nothing is printed to standard output.

### The sample writer
`tmp/sample FILE` writes a gradient with three channels of 16 bits, which the default policy takes. These options change it:

| Option | What it sets | Default |
|-|-|-|
| `--width N` | The width in pixels, from 1 to 1,000,000 | 6000 |
| `--height N` | The height in pixels, from 1 to 1,000,000 | 4000 |
| `--color NAME` | The color space's name | sRGB |
| `--creator NAME` | The creator in the credits | Ann |
| `--flaw loop-back` or `--flaw outside` | An extra pointer, which loops or leads outside the file | none |

## The checks
A policy is a JSON object with any of these settings, such as `{"min_side": 2000, "color_spaces": ["sRGB"]}`. Its `max_file_bytes`, 16 GiB by default, is tested before anything is sent.

| Check | Reads | Passes if | Default |
|-|-|-|-|
| dimensions | DIMS | each side is from `min_side` to `max_side` | 1000, 100000 |
| shape | DIMS | neither side is over `max_aspect_ratio` times the other | 4 |
| depth | DIMS | the bits per channel are in `bit_depths`, a list of numbers from 0 to 255 | 8, 16 |
| pixels | DIMS | the PIXL parts add up to the image's bits, rounded up to a byte | |
| color | COLR | the color space is in `color_spaces` | sRGB, Adobe RGB, Display P3, ProPhoto RGB, Gray |
| channels | DIMS, COLR | the two agree on the number of channels | |
| credits | CRED | every field in `required_credits` is filled in | creator, copyright |
| preview | PREV | its darkest and brightest grays differ by `min_preview_contrast` or more | 16 |

A color space isn't tied to a number of channels, so `sRGB` with one channel passes.

The server reads all of the directories first. Then it runs, each time, the check with the lowest price: the bytes of its sections that are still unread, divided by its failure rate. That rate is (failures + 1) / (runs + 2) over recent uploads, and is kept across restarts.

## Running the server
`--listen HOST:PORT` is the only option that it needs. `--data DIR` chooses its folder, which is `data` by default. `--policy FILE` changes what it accepts, and can be reloaded while it runs. There's no sign-in, so listen only where you trust every caller.

| Exit code | Meaning |
|-|-|
| 0 | It was stopped by SIGTERM or Ctrl-C |
| 1 | Something else failed. For example, the port is in use, or it can't use its data folder |
| 2 | An option or the policy file is bad, or the counts are missing while `DATA_THERE=1` is set |
| 3 | Another server is using the data folder |

The number of uploads at once depends on the server's limit on open files, which `ulimit -n` sets. With a limit of 256 it takes 39, and the next caller hears `ERROR busy`.

### Changing the policy
Edit the `--policy` file, and send the server SIGHUP. It reads the file again, and keeps its connections open. Editing alone does nothing.

    kill -HUP PID

Then look at its standard error for a line that begins in one of these ways:

| The server writes | Meaning |
|-|-|
| `policy reloaded` | All of the file's settings are in force, and those that it leaves out have their defaults |
| `policy not reloaded: REASON` | Nothing has changed. The file is missing, unreadable, not an ordinary file or one that the server would refuse at its start, or there's no `--policy`. Mend the file, and send SIGHUP again |

A setting that the server doesn't know makes the file bad, so a typing mistake is caught. But if the server's environment has `STET_UNKNOWN_KEYS=warn`, it only warns of that setting and takes the file, at the start and at a reload. The setting that you meant then has its default.

The new policy also judges the uploads that are under way. One that it takes goes on, and sends no byte twice. One that it rules out is rejected before it's asked for more of its bulk, or hears `stale` if it was resumed and isn't `too-large`. The line waits for any file that's already being synced and renamed, so none that the new policy refuses is published after it.

The new `keep_seconds` and `max_kept_bytes` apply to what's already kept. Whatever they rule out is removed at once, and a later reload can't bring it back.

### The data folder
These are all of the places in it that the server treats as its own:

| Place | What the server does there |
|-|-|
| `published/` | Adds each published file. It never changes or removes anything that's there |
| `incoming/ID/` | Puts together an upload that has no digest. A start removes every such folder, with all that's in it |
| `kept/ID/` | Puts together and keeps an upload that has a digest. It removes the folder, with all that's in it, once that can't be resumed |
| `tallies/` | Keeps the checks' counts, and removes all that's there if they're damaged |
| `tallies.damaged` | Marks counts that are being discarded. It's first written as `.tallies.damaged.*.saving~` |

An ID is 32 lowercase hex digits, and only a folder counts, not a file or a link. The server leaves everything else as it is, even in `incoming` and `kept`. It makes those two private if they're missing, and each ID's folder always is. If either is there but isn't a folder, or a link to one inside the data folder, the server names it and exits with 1. The same goes for `published`, so the server won't start if that's a link out of the data folder.

**To archive the published files,** move data/published away at any time. The server makes it again at the next offer or as it next publishes, uploads that are under way go there, and the archived names are free. If it can't be made, an offer hears `ERROR storage` before any `SEND`, and the log names it.

**If the data folder is moved, removed or relinked while the server runs,** it answers `ERROR storage` in place of any `SEND` or `PUBLISHED`, and logs `the data folder has been moved or replaced`. It makes, changes and removes nothing in the new folder, so a second server can use that. Restart it, or put its folder back.

There are two limits. The server looks just before each change, so a swap at that very moment can let the change land in the new folder. And if you move or hard-link the old folder's contents into the new one, it may still write to the drafts and counts that it has open.

### Backups
Only data/published needs a backup.

The uploads that can be resumed are in private folders in data/kept. If those are damaged or removed, their clients have to start again, and no published file is harmed. Emptying data/kept while the server runs also costs the uploads with a digest that are under way. Each is asked for the rest of its file, and then hears `ERROR storage`. So stop the server first.

The checks' counts, in data/tallies, never change a verdict. If they're damaged, the server says so on standard error, discards them and starts with fresh ones. `BACKUP_SENT=none` in its environment stops the log's reminder to back them up.

## The protocol
A connection carries one file. The client sends the line `UPLOAD NAME SIZE` or `UPLOAD NAME SIZE DIGEST`, where NAME is up to 200 letters, digits, dots, dashes and underscores, and doesn't begin with a dot or a dash, and DIGEST is the whole file's SHA-256 in 64 lowercase hex digits. From then on it only answers the server's lines:

| The server says | Meaning |
|-|-|
| `SEND 0+32 900+48` | Send these ranges (offset+length) as raw bytes, one after the other. A request has at most 64 ranges and 16 MiB |
| `PUBLISHED NAME` | The file is published, and safely on disk |
| `REJECTED CODE SENTENCE` | The site won't take this file. CODE is a check's name, or `too-large`, `name-taken`, `not-a-plate`, `pointer-outside`, `pointer-loop`, `overlap`, `bad-pointer`, `missing-section`, `bad-section`, `damaged` or `wrong-digest` |
| `ERROR CODE SENTENCE` | There's no verdict. CODE is `bad-request`, or else `busy`, `no-room`, `stale`, `storage`, `timeout` or `stopping`, after which it's worth trying again |

No name is held for an upload. If another publishes it first, `REJECTED name-taken` takes the place of the next `SEND`.

Any line but `SEND` ends the connection. An `ERROR` may come in the middle of an answer, so a client should read while it sends.

### Resuming
An offer that has a digest differs in these ways:
- A file that has no other fault, but doesn't match, hears `wrong-digest`.
- It hears `PUBLISHED` in place of `name-taken` if the published file has that size and digest.
- It hears `busy` while an upload with the same name, size and digest is in progress.
- If it passes its checks, and is then cut off by a hang-up, a timeout or a shutdown, the server keeps what arrived, less the last 1 MiB at most. A crash or a power failure may lose the last 64 MiB. No other ending keeps anything.

A later offer with the same name, size and digest is asked only for what's missing, from front to back, and only needs room for that. First the kept directories and descriptions are judged again, under the policy now in force, and aren't counted again. Wherever it would be rejected for its contents or its digest, the kept bytes are discarded and it hears `stale`, so its next try starts from nothing. If they can't be read, this try does. The server reads a whole file to hash it, and all that was kept before it asks for more, so it can be silent for that long.

Kept bytes survive restarts, and hold no name. They're removed when that offer is rejected, or anyone publishes that name. An upload whose name is already published when it's cut off keeps nothing, and displaces nothing. The policy has two limits on them, which leave out uploads in progress:

| Setting | Meaning | Default |
|-|-|-|
| `keep_seconds` | They expire this long after their last byte arrived, and leave the disk within a minute. 0 keeps nothing | 86400 |
| `max_kept_bytes` | Kept uploads, each counted at its SIZE, total at most this. The oldest last byte goes first. One that exceeds it alone, or beside the newer ones, isn't kept and displaces nothing | 64 GiB |

## The plate format
Numbers are big-endian. A file begins with `PLATE01`, a line feed, and a pointer to a directory. A pointer takes 24 bytes: a tag of 4 bytes, and then the offset (8), size (8) and CRC-32 (4) of the part that it leads to.

| Tag | The part holds |
|-|-|
| `DIR ` | More pointers, and nothing else |
| `DIMS` | The width (4 bytes), height (4), channels (1) and bits per channel (1), none of them 0 |
| `COLR` | The channels (1), the length of the color space's name (1), that name in printable ASCII, and a tone curve of 2-byte levels, which never falls and ends higher than it begins |
| `CRED` | Lines of `field=value` in UTF-8, with at most 1,000 filled in. A field's name is 1 to 255 printable ASCII characters |
| `PREV` | A preview's width (2) and height (2), and a byte of gray for each of its pixels |
| `PIXL` | Pixels. There may be any number of these parts |
| any other | Anything |

Parts may be anywhere after the header, in any order, but can't be empty or share a byte. A file has exactly one each of DIMS, COLR, CRED and PREV, of up to 1 MiB, and its directories hold up to 10,000 pointers.

## What's proved
The compiler proves each point in this section for every input. The next section says where the proofs stop.

The server puts each upload together in a private file, its draft, and judges the bytes that it reads back from there. So the proofs trust the disk to return what was written. They don't say that an upload ever ends, or that it can't panic.

**The verdict**
- **The order of the checks can't change the verdict.** A file only gets through if every part matches its checksum, its four descriptions (DIMS, COLR, CRED and PREV) are well formed, and it passes all eight checks under one policy. A file like that, of an allowed size, isn't rejected for its contents while it's checked and collected, unless a later policy refuses it.
- **No pointer is missed, and none is refused without a fault.** In a file that gets through, every pointer leads to a part of its own inside the file. When the server comes to one that leads outside or loops, it refuses it as just that, with its offset. If it rejects a file for its header, a pointer or a damaged directory, the file has that fault.
- **A section that's called malformed is.** A `bad-section` rejection names a description that breaks the format above.

**The requests**
- **No byte is asked for twice in one upload, and none that the file doesn't have.**
- **A bad file fails early.** Until every check has passed, only the header, the directories and the descriptions are asked for. The check with the lowest price goes next, and only the sections that it lists are read for it. After the checks, nothing more is asked for once the file has arrived as far as the end of a damaged part.
- **A lost name ends the requests.** Before each request the server looks for the offered name, and only asks if it hasn't found it published.

**Publishing**
- **A published file is whole, and is what was sent.** It's only published once it has got through, every byte has been written where it belongs, and it has been synced. A client only hears `PUBLISHED` after that, or once a published file with its size and digest has been found and synced.
- **A file that's published for a digest has it.** The whole draft is hashed after its last request, and has to match.
- **A file is only published if it passes the latest policy.** The policy is looked up again before each request after the checks, and once more just before the file is synced and published.

**Resuming**
- **What was kept never gets a file rejected, or past the checks.** A resumed upload is only rejected as `too-large` or `name-taken`. It's asked for nothing until it has passed the checks again, under the policy now in force, and they aren't counted again.
- **A resumed upload isn't asked for a byte that its saved progress lists as kept.** The draft is synced before each such save.
- **Clearing out kept uploads leaves them within the limits on age and size,** and gives up none if they're all within them.
- **An upload that the limits don't let in displaces nothing.** If what's kept is within them, then after an upload is cut off, either that one is kept or the limits push out none of the rest. It's only considered once the server has tried to look for its name, and hasn't found it published.

**Running the server**
- **A policy file that fails to load changes no setting.** Only a reload changes the policy, and only to what was read from the file without an error. What's kept at that moment is cut down to within the new limits.
- **Nothing is removed but uploads' folders and the counts.** An upload's folder is only removed once it has just been seen to be a folder, and not a file or a link.
- **A server whose data folder has been swapped asks for nothing, and confirms nothing.** Before each `SEND` and `PUBLISHED` it has just seen that the name still leads to the folder that it started on. It looks again between syncing a draft and saving its progress or publishing it.
- **Only damaged counts are discarded.** As it opens the checks' counts, the server removes them only if they're reported as damaged, or an earlier start had begun to discard them.

The limits on a name and on a policy's settings are checked at run time, as they're read.

## What's only tested
Nothing in this section is proved. The tests in src/scenes run the real server on a simulated network, disk and clock. The scripts in test/ run the built programs on 144 MB files, and on the deepest and widest files that the format allows. `stet prove` checks the proofs, and `stet test --scripts` runs all of the tests.

**The verdict**
- A good file is published in the end. The proofs don't rule out a wrong refusal at the offer, or after the whole file has arrived and been checked.
- A bad header is refused, and so is a file with over 10,000 pointers.
- The client's first line is read correctly, and the requests, the replies and the log are worded as this page says.
- The right `ERROR` is sent. In the rejections that the last section doesn't name, the right check or part is blamed.

**The requests**
- A check's price comes from the right failure rate, and from those of its own sections that are unread.
- The right uploads are counted, and each is counted once.
- After the checks, the rest of the file is asked for from front to back.
- An upload that loses its name hears `name-taken`. Of uploads that race for a name, one gets it, and an offer that's already in progress hears `busy`.

**Publishing**
- A file is looked for, and published, under the offered name in data/published. That folder is made again if it has gone.
- `policy reloaded` waits for the files that are past their last look at the policy.
- A crash, a power failure or a full disk never publishes a part of a file, or loses a confirmed one.

**Resuming**
- The endings that keep an upload are those given above. All but its last 1 MiB or 64 MiB is saved, and is read back, even after a restart.
- The limits on what's kept are exactly the policy's, and go on applying after a reload. Uploads are cleared out on time, the oldest go first, and they then leave the disk.
- Kept uploads whose names have been published take up no room.
- The server starts despite damage to what's kept.

**Running the server**
- SIGHUP takes up a good policy file. A bad one fails to load, and the server survives it.
- The only uploads' folders are `incoming/ID` and `kept/ID`, and none of your files is changed.
- A second server is kept out. The folder that a server looks for is the one that it locked, and it touches nothing in a new one.
- Discarding the counts touches no published file, and the server then starts.
- The files have the right permissions, and the client program does as this page says.

## What was measured
These were measured by hand, over loopback. A 16 GiB file took 22 to 30 s without a digest, and 55 s with one, since each end hashes it. Resuming it at 95% took 41 s. The server's memory stayed under 6 MB. A SIGHUP every 2 ms throughout such an upload changed neither its time nor its memory. Before it pushes out a kept upload, the server looks for every kept name in data/published, which took 20 to 35 ms with 20,000 of them.
