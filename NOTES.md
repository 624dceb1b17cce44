# Notes

## Rules that must always hold
1. A move never removes my source before its copy is complete.
2. A cancel or an abort never leaves half a file, never loses one, and never costs me the thing that was being replaced. However a `trash` or a `restore` ends, each of its files is whole and in exactly one place, the one that its account says.
3. A folder can't be moved inside itself.
4. "Apply to all" affects only the operation that asked, and nothing is overwritten unless I said so.
5. Operations on overlapping folders wait their turn, and the others don't wait for them.
6. Every operation ends with an account that names each of its files exactly once, and no line that I've been sent turns out to be false.
7. A volume never holds more than fits on it.
8. If I keep reading and answer its questions, every accepted operation ends, however little memory is left. Even once the tree has filled the memory, I can connect and discard, and the discard finishes. There's one known exception: with 16 MB, a discard of a folder that's 500 levels deep can stall while both the tree and other waiting discards have filled the memory.
9. I can always cancel my operation until it has ended, however full the server is, and however far behind my window reads. But a cancel that's behind more than 8 MiB of my window's other calls may be late.
10. What I trash stays in the trash, exactly as it was, until I restore it, purge it or empty that trash. Nothing else takes it, not even a full volume.
11. Every rule for a move also holds for a `restore`, and every rule about turns, accounts and room holds for `trash`, `restore`, `purge` and `empty_trash`.
12. A rename changes just that one name, and one that's refused changes nothing. The thing, everything in it and each volume's counts are otherwise exactly as they were.
13. No rename makes an accepted operation act on something that I never chose.

## Other rules

### Operations
- Sources and the destination are looked up when the operation's turn comes, so it can follow one that makes them. If it's canceled while it waits, its account describes the tree as it is when that's written.
- Nothing can be moved into the folder that it's already in. Volumes can't be copied, moved or discarded as a whole.
- Making a file or folder in a place that a running operation holds is refused as `busy`. Listing is never `busy`.
- A move goes file by file: each is removed as soon as its own copy is complete, and the emptied folders at the end. So a canceled move may leave a folder's files on two volumes, and the account says which are where.
- A move within a volume takes no time and no room.
- A file that doesn't fit fails by itself, and the rest carry on. Room that other copies have reserved counts as taken.
- After a cancel's `ok`, the operation reports no progress and takes no answer. Canceling it again, or after an abort, gets `ok`, and doesn't change how it ends.
- An aborted operation's account lists what it hadn't reached as `canceled`.

### Clashes
- Names are compared byte by byte, so `a` and `A` don't clash. They may have the characters U+0080 to U+009F, since only ASCII's control characters are ruled out.
- Questions don't time out, so an unanswered one holds up overlapping operations until its window answers, cancels or disconnects.
- What's replaced stays until all of its replacement has arrived, so both have to fit at once.
- `replace` isn't offered if what's in the way is one of the operation's own sources or holds one, and `merge` isn't if it's one of them.
- "Apply to all" covers the waiting and later clashes between the same kinds (such as a file onto a file), where that choice would be offered. Others are still asked about.
- "Keep both" takes the lowest number from 2 that's free and that no other source needs. The file fails as `too_long` if that name is over the limit.

### Windows
- Windows have no quotas, beyond README.md's limits. One can slow the others, or fill the memory.
- A line that doesn't begin with `{` and isn't a call closes the connection. Other mistakes don't.
- A window with 500 unsent notices gets no progress reports until it reads. A running operation waits for its window once the unsent pages take a sixteenth of the spare memory.
- A window that reads nothing for a minute while it's being sent something is disconnected.
- A window's next call waits once it has 8 MiB of unsent replies, or a sixteenth of the spare memory. While a cancel could be held up by that, or by slow calls before it, all of that window's operations pause. They go on once its calls have been heard, or at rule 9's limit.
- A shutdown sends no accounts, since the tree goes with it.

### Memory
- The tree stops growing before 70% of the limit if its next growth might pass 74%. A copy or a move that was already accepted is then aborted when it next adds anything.
- A full server takes discards and new windows until waiting orders or open questions have filled 75%. But with 64 MB it may refuse a discard or a purge of 1 MiB as `server_full`, so name the folder or send two.
- A copy or a move needs memory for a whole folder's names when it opens one, and for all of a folder that it moves within a volume, replaces, skips or fails on. So it may be aborted before its first file, and a folder that's too large to trash or restore in one step stays where it is.
- A discard, a `purge` or an `empty_trash` is never aborted for want of memory.
- A call that runs out of memory is refused as `server_full` and changes nothing. But such an answer gets `ok`, and its operation is aborted. A disconnect writes no accounts, and is tried again each second if it too runs out.

### The trash
- Each named thing goes into its volume's trash whole, in one step, even on a full volume or with the longest path. It still counts against that volume's capacity.
- The trash reserves no name, and trashed things clash with nothing. So one path can be in several batches, and can be restored into any folder.
- A batch exists from when its `trash` is accepted until that has ended and nothing of it is left. It outlasts its window. Any other number is refused as `no_such_batch`. Names are looked up when the turn comes, and fail as `missing` if they aren't there.
- A restore doesn't remake a folder that has gone. Whatever it doesn't restore stays in its item.
- Items keep the `from` and `name` that they were trashed with. So once their folder is renamed, restoring them into it takes an `into`.
- A batch itself gets no line in an account, and counts as nothing. `empty_trash` goes through the batches in no promised order.
- `trash` holds its sources and their items, `restore` its items and its destination, and `purge` its items. `empty_trash` holds all of that volume's items, present or to come, so it never takes what a later `trash` puts there. Holding a folder, even a whole volume, holds no item.
