# Notes

## Open questions
- **Who may upload?** SPEC.md has no accounts, so there's no sign-in. Anyone who can reach the port can publish, take a name and fill the disk, and can sway the order of the checks, though never a verdict.
- **What does publishing mean?** Here the file appears, whole, in a folder that the site can serve. This server has no way to download or remove one.
- **Which checks does the site have?** SPEC.md names only dimensions and the color description. The others, and all of their default limits, are this program's choices.

## Rules that must always hold
1. Whether my file is accepted never depends on the order of the checks.
2. I'm never asked for the same byte twice in one upload, or for a byte that my file doesn't have.
3. If a pointer in my file loops or leads outside it, I'm told so, with the pointer's offset.
4. If my file fails a check, I hear why before I've sent the bulk of it. The check that costs the fewest bytes for each failure that it finds goes first.
5. A published file passed every check and is exactly what I sent. Nobody sees a part of one.
6. Once I'm told that my file is published, no crash loses it and no other upload replaces it.
