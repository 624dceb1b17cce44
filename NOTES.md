# Notes

## Open questions
- **Does "discarding" mean a trash can?** The spec never mentions one, or restoring, so a discard removes for good. A window that wants a trash can moves things into a folder of its choice.
- **Is a move's "source" each file, or the whole folder?** It's each file: one is removed as soon as its own copy is complete, and its folder once that's empty. So a canceled move may leave a folder's files on two volumes, and the account says which are where.
- **Should an operation outlive its window?** Nobody would be left to answer its questions or read its account, so it's canceled when its connection ends.
- **Should the tree survive a restart?** It's simulated, so it lives in memory and starts empty.
- **Should a question time out?** It doesn't, so an unanswered one holds up overlapping operations until its window answers, cancels or disconnects.
- **What if even an aborted operation's account can't be written, as when memory is short?** Rule 6 comes first, so the operation keeps its turn, and is tried again at each tick until it can end with a whole account. That may be never: with a limit of 256 MB, a copy of 40,000 files with the longest paths stays stuck, tells its window nothing, and keeps pausing the server for half a second, until it's canceled or its window leaves. The alternatives are to end it with no account, or to send accounts in pieces as the work goes, which changes the protocol.
- **May one window slow the others?** Callers are trusted, so there are no quotas beyond README.md's limits. A rename of a huge folder pauses everyone, a call with 10,000 names takes 0.4 s behind 1,000 others like it, and one window's waiting orders or unread accounts can fill the memory. The alternative is a quota for each window, which would refuse some large but honest orders.

## Rules that must always hold
1. A move never removes my source before its copy is complete.
2. Canceling never leaves half a file, and never costs me the thing that was being replaced.
3. A folder can't be moved inside itself.
4. "Apply to all" affects only the operation that asked, and nothing is overwritten unless I said so.
5. Operations on overlapping folders wait their turn, and the others don't wait for them.
6. Every operation ends with an account that names each of its files exactly once.
7. A volume never holds more than fits on it.

## Other rules
- An operation holds its sources, its whole destination folder, and everything below them. Two that hold the same place overlap, even if both only read it, and they run in the order that they were accepted.
- Making a file or folder in a place that a running operation holds is refused as `busy`. Listing always works.
- Sources and the destination are looked up when the operation's turn comes, so it can follow one that makes them. If it's canceled while it waits, its account describes the tree as it is then.
- A folder can't be copied inside itself either, and nothing can be moved into the folder that it's already in. Volumes can't be copied, moved or discarded as a whole.
- A file that doesn't fit fails by itself, and the rest carry on. Room that other copies have reserved counts as taken.
- A move within a volume takes no time and no room.
- What's replaced stays until all of its replacement has arrived, so both have to fit at once. Replacing a folder removes everything that was in it, and the account doesn't list those files.
- `replace` isn't offered if what's in the way is one of the operation's own sources or holds one, and `merge` isn't if it's one of them.
- "Apply to all" covers the waiting and later clashes between the same kinds (such as a file onto a file), where that choice would be offered. Others are still asked about.
- "Keep both" takes the lowest number from 2 that's free and that no other source needs. The file fails as `too_long` if that name is over the limit.
- Names are compared byte by byte, so `a` and `A` don't clash.
- A window with 500 unsent notices gets no progress reports, and its waiting operations don't start, until it reads. One that reads nothing for a minute while it's being sent something is disconnected.
- A line that doesn't begin with `{` and isn't a call closes the connection. Other mistakes don't.
- An operation whose step panics or runs out of memory ends as `aborted`, and its account lists what it hadn't reached as `canceled`.
- Once 70% of the memory limit is in use, the tree stops growing: making, copying and moving are refused as `server_full`, and a copy or move that was already accepted is aborted when it next adds anything. Discards are still taken, but a large one may not fit (see the open question), so make room in small batches.
- Any call that runs out of memory, even a cancel, is refused as `server_full` and changes nothing. A disconnect writes no accounts, and is tried again each second if it too runs out.
- A shutdown sends no accounts, since the tree goes with it.
