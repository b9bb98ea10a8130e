# Notes

## Open questions about the spec
- **Should one runaway attachment stop the rest of its original?** Here it does. Once an original has passed its size budget, nothing more of it is opened, and each file that's left is reported. Going on would let a thousand different bombs in one mail each use a whole budget's worth of time and disk. But a large mailbox with one bomb in it has to be split by hand.
- **Is a duplicate free?** Here it isn't. It's opened once, but it counts against the budget at every path, since a few kilobytes of nested duplicates can have billions of paths. So "every path" means every path up to the point where a budget was reported as exceeded.
- **Does "complete" allow a locked or failed descendant?** Here it doesn't. Complete means that nothing in the original is left unread.

## Rules that must always hold
1. The work never gets stuck. However full the queue is, parents and children don't wait on each other.
2. The same file isn't opened twice, and I can see every path by which it was found.
3. An original is marked complete only when everything inside it, at any depth, has been opened.
4. No original expands past its budget for depth or size, and I'm always told when one tried to.
5. Every password that I supply is tried on every file that's still locked, and none ends up in the catalog.
6. If the worker is stopped or the power fails, the next run loses nothing and carries on.
