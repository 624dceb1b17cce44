# Notes

## Open questions
- **Should a full server keep room for the largest call?** An accepted discard always finishes, but its call has to fit first. With a limit of 64 MB, a full server takes one of 750 KB, and refuses one of 1 MiB as `server_full`, so name the folder or send two. With 128 MB it took both. The alternative is to stop the tree growing some 5 MB sooner, which would be a new limit.

## Rules that must always hold
1. A move never removes my source before its copy is complete.
2. A cancel or an abort never leaves half a file, never loses one, and never costs me the thing that was being replaced.
3. A folder can't be moved inside itself.
4. "Apply to all" affects only the operation that asked, and nothing is overwritten unless I said so.
5. Operations on overlapping folders wait their turn, and the others don't wait for them.
6. Every operation ends with an account that names each of its files exactly once, and no line that I've been sent turns out to be false.
7. A volume never holds more than fits on it.
8. If I keep reading and answer its questions, every accepted operation ends, however little memory is left.

## Other rules
- A discard is for good. There's no trash can.
- A move goes file by file: each is removed as soon as its own copy is complete, and the emptied folders at the end. So a canceled move may leave a folder's files on two volumes, and the account says which are where.
- An operation ends with its window. It's canceled when the connection ends.
- Nothing survives a restart.
- Questions don't time out, so an unanswered one holds up overlapping operations until its window answers, cancels or disconnects.
- Windows have no quotas, beyond README.md's limits. One can slow the others, or fill the memory.
- An operation holds its sources, its whole destination folder, and everything below them. Two that hold the same place overlap, even if both only read it, and they run in the order that they were accepted.
- Making a file or folder in a place that a running operation holds is refused as `busy`. Listing always works.
- Sources and the destination are looked up when the operation's turn comes, so it can follow one that makes them. If it's canceled while it waits, its account describes the tree as it is then.
- A folder can't be copied inside itself either, and nothing can be moved into the folder that it's already in. Volumes can't be copied, moved or discarded as a whole.
- A file that doesn't fit fails by itself, and the rest carry on. Room that other copies have reserved counts as taken.
- A move within a volume takes no time and no room.
- What's replaced stays until all of its replacement has arrived, so both have to fit at once. Replacing a folder removes everything that was in it, and the account doesn't list those files.
- `replace` isn't offered if what's in the way is one of the operation's own sources or holds one, and `merge` isn't if it's one of them.
- "Apply to all" covers the waiting and later clashes between the same kinds (such as a file onto a file), where that choice would be offered. Others are still asked about.
- "Keep both" takes the lowest number from 2 that's free and that no other source needs. The file fails as `too_long` if that name is over the limit.
- Names are compared byte by byte, so `a` and `A` don't clash. They may have the characters U+0080 to U+009F, since only ASCII's control characters are ruled out.
- A window with 500 unsent notices gets no progress reports, and its waiting operations don't start, until it reads. A running one waits for it too, once its unsent pages take a sixteenth of the spare memory. A window that reads nothing for a minute while it's being sent something is disconnected.
- A line that doesn't begin with `{` and isn't a call closes the connection. Other mistakes don't.
- Once an operation's turn has come, a cancel isn't refused for the size of its account. After the `ok` it adds, changes and removes no file, reports no progress, takes no answer, and keeps its turn until `ended`. Canceling it again, or after an abort, gets `ok` and changes nothing.
- Canceling one that still waits for its turn ends it at once, and is refused as `server_full` if its whole account doesn't fit.
- An operation whose step panics ends as `aborted`, and its account lists what it hadn't reached as `canceled`. So does a copy or a move that runs out of memory, which may be before its first file. It needs room for a whole folder's names when it opens one, and for all of a folder that it renames, replaces, skips or fails on.
- A discard is never aborted for want of memory. It finishes whatever its size, even on a full server.
- Once 70% of the memory limit is in use, the tree stops growing: making, copying and moving are refused as `server_full`, and a copy or move that was already accepted is aborted when it next adds anything. Discards are still taken, until waiting orders or open questions have filled 75%.
- A call that runs out of memory is refused as `server_full` and changes nothing. But such an answer gets `ok`, and its operation is aborted. A disconnect writes no accounts, and is tried again each second if it too runs out.
- A shutdown sends no accounts, since the tree goes with it.
