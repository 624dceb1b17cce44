# Notes

## Rules that must always hold
1. A move never removes my source before its copy is complete.
2. A cancel or an abort never leaves half a file, never loses one, and never costs me the thing that was being replaced.
3. A folder can't be moved inside itself.
4. "Apply to all" affects only the operation that asked, and nothing is overwritten unless I said so.
5. Operations on overlapping folders wait their turn, and the others don't wait for them.
6. Every operation ends with an account that names each of its files exactly once, and no line that I've been sent turns out to be false.
7. A volume never holds more than fits on it.
8. If I keep reading and answer its questions, every accepted operation ends, however little memory is left. There's one known exception: with a limit of 16 MB, a discard of a folder that's 500 levels deep can stall while both the tree and other waiting discards have filled the memory.
9. What I trash stays in the trash, exactly as it was, until I restore it, purge it or empty that trash. Nothing else takes it, not even a full volume.
10. However a `trash` or a `restore` ends, each of its files is whole and in exactly one place, the one that its account says.
11. Every rule for a move also holds for a `restore`, and every rule about turns, accounts and room holds for `trash`, `restore`, `purge` and `empty_trash`.
12. A rename changes just that one name. The thing, and everything in it, is otherwise exactly as it was, and each volume's counts stay the same.
13. A refused rename changes nothing.
14. I can always cancel my operation until it has ended, however full the server is, and however far behind my window reads. But a cancel that's behind more than 8 MiB of my window's other calls may be late.
15. No rename makes an accepted operation act on something that I never chose.
16. Filling the tree never stops me from making room: I can connect and discard, and the discard finishes.

## Other rules
- A discard is for good, and so is a replacement. Neither uses the trash.
- A move goes file by file: each is removed as soon as its own copy is complete, and the emptied folders at the end. So a canceled move may leave a folder's files on two volumes, and the account says which are where.
- An operation ends with its window. It's canceled when the connection ends.
- Nothing survives a restart.
- Questions don't time out, so an unanswered one holds up overlapping operations until its window answers, cancels or disconnects.
- Windows have no quotas, beyond README.md's limits. One can slow the others, or fill the memory.
- An operation holds its sources, its whole destination folder, and everything below them. Two that hold the same place overlap, even if both only read it, and they run in the order that they were accepted.
- Making a file or folder in a place that a running operation holds is refused as `busy`. Listing is never `busy`.
- Sources and the destination are looked up when the operation's turn comes, so it can follow one that makes them. If it's canceled while it waits, its account describes the tree as it is when that's written.
- A folder can't be copied inside itself either, and nothing can be moved into the folder that it's already in. Volumes can't be copied, moved or discarded as a whole.
- A file that doesn't fit fails by itself, and the rest carry on. Room that other copies have reserved counts as taken.
- A move within a volume takes no time and no room.
- What's replaced stays until all of its replacement has arrived, so both have to fit at once. Replacing a folder removes everything that was in it, and the account doesn't list those files.
- `replace` isn't offered if what's in the way is one of the operation's own sources or holds one, and `merge` isn't if it's one of them.
- "Apply to all" covers the waiting and later clashes between the same kinds (such as a file onto a file), where that choice would be offered. Others are still asked about.
- "Keep both" takes the lowest number from 2 that's free and that no other source needs. The file fails as `too_long` if that name is over the limit.
- Names are compared byte by byte, so `a` and `A` don't clash. They may have the characters U+0080 to U+009F, since only ASCII's control characters are ruled out.
- A window with 500 unsent notices gets no progress reports, and its waiting operations don't start, until it reads. A running one waits for it too, once its unsent pages take a sixteenth of the spare memory. A window that reads nothing for a minute while it's being sent something is disconnected.
- A window's calls are carried out in order as they arrive, however far behind it reads, so its cancel takes effect within a second. Each reply is sent after the notices that were queued before it, so the `ok` may come much later.
- A window's next call waits once it has 8 MiB of unsent replies, or a sixteenth of the spare memory. While a cancel could be held up by that, or by slow calls before it, all of that window's operations pause. They go on once its calls have been heard, or after 8 MiB of them.
- A line that doesn't begin with `{` and isn't a call closes the connection. Other mistakes don't.
- After a cancel's `ok`, the operation adds, changes and removes no file, reports no progress and takes no answer. If its turn had come, it keeps that until `ended`. Canceling it again, or after an abort, gets `ok`, and doesn't change how it ends.
- Canceling one that still waits for its turn ends it at once, if its whole account fits in memory. Otherwise it goes on waiting like any other, and sends `started`, its account and `canceled` when its turn comes.
- An operation whose step panics ends as `aborted`, and its account lists what it hadn't reached as `canceled`. So does a copy or a move that runs out of memory, which may be before its first file. It needs room for a whole folder's names when it opens one, and for all of a folder that it moves within a volume, replaces, skips or fails on.
- A discard is never aborted for want of memory. It finishes whatever its size and depth, even on a full server.
- Once 70% of the memory limit is in use, the tree stops growing: making, copying and moving are refused as `server_full`, and a copy or move that was already accepted is aborted when it next adds anything. It stops sooner if its next growth might pass 74%, which happens with very many small things. Discards and new windows are still taken, until waiting orders or open questions have filled 75%.
- A call that runs out of memory is refused as `server_full` and changes nothing. But such an answer gets `ok`, and its operation is aborted. A disconnect writes no accounts, and is tried again each second if it too runs out.
- A full server needn't keep room for the largest call. With 64 MB it may refuse a discard or a purge of 1 MiB as `server_full`, so name the folder or send two.
- A shutdown sends no accounts, since the tree goes with it.

### The trash
- Each named thing goes into its volume's trash whole, in one step. That asks nothing and needs no room, even on a full volume or with the longest path.
- The trash isn't in the tree. No path or `list` reaches it, it reserves no name, and trashed things clash with nothing. So one path can be in several batches, and can be restored into any folder.
- Trashed things still count in their volume's `used`, and against both of its limits.
- A batch exists from when its `trash` is accepted until that has ended and nothing of it is left. It outlasts its window. Any other number is refused as `no_such_batch`. Names are looked up when the turn comes, and fail as `missing` if they aren't there.
- A restore doesn't remake a folder that has gone. Whatever it doesn't restore stays in its item.
- A batch itself gets no line in an account, and counts as nothing. `empty_trash` goes through the batches in no promised order.
- `trash` holds its sources and their items, `restore` its items and its destination, and `purge` its items. `empty_trash` holds all of that volume's items, present or to come, so it never takes what a later `trash` puts there. Holding a folder, even a whole volume, holds no item.
- When memory is short, `trash` and `restore` are treated as moves, and `purge` and `empty_trash` as discards. So a full server refuses to trash or restore, and a folder that's too large to take in one step stays where it is, with its operation aborted.

### Renaming
- A rename is refused as `busy` if a running operation holds its old path, its new one, or anything below either. That comes after its other refusals, and renaming something to its own name is never `busy`.
- It's also `busy` if either path is a source or the destination of a waiting operation, or a folder above one, even if nothing is there yet. A waiting operation doesn't stop a rename inside its sources or its destination.
- A path such as `/nope`, which is at the top of the tree but isn't a volume, is `missing`.
- Items in the trash keep the `from` and `name` that they were trashed with. So once their folder is renamed, restoring them into it takes an `into`.
- A full server refuses every rename as `server_full`, before it looks at the path. A rename needs memory for all of a folder at once, so a large one may be refused sooner.
