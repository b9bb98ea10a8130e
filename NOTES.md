# Notes

## Open questions about the spec
- **Should one runaway attachment stop the rest of its original?** Here it does. Once an original has passed its size budget, nothing more of it is opened, and each file that's left is reported. Going on would let a thousand different bombs in one mail each use a whole budget's worth of time and disk. But a large mailbox with one bomb in it has to be split by hand.
- **Is a duplicate free?** Here it isn't. It's opened once, but it counts against the budget at every path, since a few kilobytes of nested duplicates can have billions of paths. So "every path" means every path up to the point where a budget was reported as exceeded.
- **Does "complete" allow a locked or failed descendant?** Here it doesn't. Complete means that nothing in the original is left unread.

## Rules that must always hold
1. The work never gets stuck. However full the queue is, parents and children don't wait on each other.
2. The same file isn't opened twice, and I can see every path by which it was found.
3. An original is marked complete only when everything inside it, at any depth, has been opened.
4. No original expands past its budget for depth or size, and I'm always told when one tried to.
5. Every password that I supply is tried on every file that's still locked, and none ends up in the catalog.
6. If the worker is stopped or the power fails, the next run loses nothing and carries on.

## Other rules
- An original is a regular file anywhere below the inbox, even a hidden one. It's known by its absolute path and its bytes, so a file that's replaced or moved is a new original, and the old one stays in the catalog.
- The inbox is never changed, and links in it aren't followed. It can't hold the catalog or the passwords. Each run reads all of it again to see what's new.
- A watch looks every 2 seconds, and takes a file once it has looked the same twice. So a copy that stalls may be catalogued half-written, and again when it's whole.
- catalog.json is written when the work runs out, once a minute until then, and at SIGINT, SIGTERM or SIGHUP. Only one run at a time can use a catalog, and its files are private to their owner.
- The budgets aren't saved. A run applies its own to every original, so a smaller one hides what a larger one found, until that's given again.
- The original's own size is free. Each failure costs its message, its path and 4 KiB. A file's contents fit whole or not at all, and which files miss out can depend on the order in which helpers finish.
- Contents that didn't fit stay on the disk for other originals to use, so one original can add up to `--jobs` budgets' worth beyond its own. Nothing is ever removed from files/ or text/.
- A file one level past the depth budget is listed and stored, but not opened.
- A file is opened again only if it's still locked, its helper broke or was stopped under a smaller size budget, or it failed and `--retry-failed` is given.
- A helper has broken if it exits with an error, is killed, takes too long or breaks the protocol, as with a line of over 1 MiB. Its reply is dropped, no other helper is tried, and the file has failed until the next run. A helper that can't be started ends the run.
- A helper isn't told a file's name, and is given passwords only after it says `locked`. If it breaks on one, the file stays locked, and what it wrote to standard error isn't kept.
- Passwords aren't saved, so each run tries them all on the files that are still locked. Blank lines are ignored, and spaces count. What has been unlocked stays unlocked.
- With the helper that comes with the program, a zip gives up nothing until one password opens all of its encrypted members.
