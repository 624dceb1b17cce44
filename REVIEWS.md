# Reviews

## 2027-01-07, at f6c6e9d

Two bugs. Both took a memory limit and a folder that's well over a hundred levels deep, with long names at each level. That's rare, but within README.md's limits. I found none in `rename`.

Each case runs the built server with `--volume home=1000000000000 --volume usb=1000000000000`.
- **A deep folder of D × N × L** is /home/a, /home/a/a and so on, D folders in all. Each holds N empty files, named `0` to N − 1 and padded on the left with `f` to L bytes.
- **To fill the memory,** make three folders with 240-byte names under /usb, each in the last. In the deepest, make files with 250-byte names and 256-byte contents until one gets `server_full`.

### Bug 1: a running discard's cancel is refused, and the files are then discarded
**Input.** With `STET_MEMORY=128M`, make a deep folder of 300 × 100 × 80, and fill the memory. Send `{"call":"discard","from":"/home","names":["a"]}`. When it stalls, after about 500 lines of its account, send `{"call":"cancel","operation":1}`.

**Right answer.** `ok`, no more files removed, and an ending of `canceled`. NOTES.md says that once an operation's turn has come, a cancel isn't refused for the size of its account, and README.md that a cancel needs very little memory.

**What it did.** The cancel was refused as `server_full`. The discard then went on, and ended as `finished` with all 30,300 files and folders gone for good. That happened in 2 of 9 such cancels, and the others got `ok`.

This gave the refusal in 3 of 3 tries: with `256M`, discard a deep folder of 380 × 260 × 255, which stalls after 2,000 lines. Then fill the memory from a second window, and cancel. There the discard stayed stalled, as in bug 2.

### Bug 2: an operation on a deep folder never ends, even if it's canceled
**Input.** With `STET_MEMORY=64M`, make a deep folder of 380 × 100 × 255. The server isn't full, and still takes `make_file`. Send the same discard.

**Right answer.** It ends as `finished`, with 38,380 `discarded` lines, as it does in two seconds with `128M`. Rule 8 says that every accepted operation ends, however little memory is left, and NOTES.md that a discard "finishes whatever its size, even on a full server".

**What it did.** No notice came in 150 s, not even `started`, though the window kept reading. The log repeated `a step of operation 1 was stopped: "the work ran out of memory"`. A cancel got `ok` and `started`, but no account and no `ended` in another 60 s. A second window's copy into /home waited all that time, until the first window disconnected. Discarding the folder a hundred levels at a time, from the bottom, worked.
- A `copy` or a `move` of that folder into /usb, or a `trash` of it, sent `started`, and then no account and no `ended` in 90 s. One that doesn't fit should end as `aborted`, with its whole account.
- On a full server with `128M`, 150 × 80 × 255 was enough. The discard removed about 500 files, and then no more in 60 s. 120 × 80 × 255 finished, and so did 380 × 260 × 255 with no limit set.

### For the owner to decide
NOTES.md allows each of these. I saw each one, and each could hurt a user.
1. **A rename can put another file under a waiting discard.** While a discard of /home/a waited, a second window renamed `a` to `old`, and `b` to `a`. Both got `ok`. The discard then removed what had been `b`, for good. Should a waiting operation's sources be `busy` too?
2. **A discard goes ahead when the copy that it waited for has failed or been canceled.** I copied a 500-byte file into a volume of 100, and queued its discard. The copy failed as `no_space`, and the only copy was discarded.
3. **A full server may not let me cancel a waiting discard.** With `64M` and 50,000 files, the cancel got `server_full`, and the discard removed them all when its turn came.
4. **Replacing a folder removes its files with no record.** An empty folder replaced one that held a file. Neither the question nor the account mentioned that file, though SPEC.md promises an account of every file.
5. **`busy` refuses renames that the ticket allows.** While a copy of `e` into /usb had a question open, the unrelated /usb/a couldn't be renamed, and questions never time out. This is NOTES.md's open question.
6. **A restore can fail for reasons that have nothing to do with the item.** It fails as `no_destination` once its folder is renamed, and a full server refuses to restore even a one-byte file.

### What else I tried, with no fault found
- About 21,000 random operations of every kind and 27,000 renames from a second window, with random answers and cancels, on small volumes. After each operation, a separate model applied its account, and compared the tree, the trash, the totals, the last progress and each volume's counts. No reserved room was left at the end.
- Renaming, listing, trashing, restoring, moving and discarding a full volume, and canceling a waiting copy of it, with short, longest and 500-deep paths. A rename took 0.1 to 1.9 s.
- 99,000 batches from ten windows and then `empty_trash`, "apply to all" on 49,000 clashes, and a cancel partway through a large discard.
- Renames that lengthen up to 40,000 paths on a nearly full server, 100,000 renames with `32M`, and discards of large flat folders on a full server.
- Odd names and paths, bad UTF-8, repeated fields and names, extreme numbers, and lines on both sides of 1 MiB.
- Another window's answer and cancel, a repeated answer, a disconnect with a discard waiting behind a copy, and a shutdown.

## 2027-01-07, second review, at cd131e6

Two more bugs, and neither needs a deep folder. I looked where the first review didn't: at windows that read slowly, many ways of filling the memory, and disconnects with a lot under way. The code hasn't changed, so bugs 1 and 2 still stand. The volumes are as above.

### Bug 3: a cancel is ignored while the window reads a long account, and the files are discarded meanwhile
This needs no memory limit. /home/d holds empty files, named from `0` up and padded on the left with `f` to 40 bytes.

**Input.** Put 99,000 files in /home/d. Make /usb/b, and /home/p with `film` (400,000,000 bytes) and `only` (5). One window sends these calls, and reads steadily, taking 20 ms over each `account` page (5,000 lines a second):

    {"call":"copy","from":"/home/p","names":["film"],"into":"/usb/b"}
    {"call":"discard","from":"/home","names":["p"]}
    {"call":"trash","from":"/home","names":["d"]}

The discard waits four seconds for the copy. At the trash's first page, about half a second in, send `{"call":"cancel","operation":2}`.

**Right answer.** `ok`, an ending of `canceled`, and /home/p untouched. The cancel was sent over three seconds before the discard's turn, and NOTES.md says that canceling one that still waits "ends it at once". README.md lets a cancel wait for its window to read, but NOTES.md says that with 500 unsent notices a window's "waiting operations don't start".

**What it did.** The discard ran at about 4.3 s, with some 800 pages still to come, and /home/p/only was gone for good. The cancel was answered at 21 s, with `no_such_operation`. That happened in 3 of 3 tries, and with 60,000 and 30,000 files too. A window that read at full speed got `ok`.
- **One discard is enough.** Discard /home/d with 99,999 files, take 50 ms over each page, and cancel after two seconds. A second window then counted 61,999 files left. All of them were discarded, and the cancel got `no_such_operation` ten seconds later (3 of 3).
- **The rule about 500 notices fails with no cancel too.** A window sent a move of /home/d (99,000 files) into /home/e, and a discard of /home/e, and read nothing. The discard started and removed everything, though the sockets held under half a megabyte of the move's 991 pages.

### Bug 4: filling the memory can lock every window out until a restart, which loses the tree
**Input.** With `STET_MEMORY=64M`, make the empty file /usb/t, and trash it. Make the folders /home/0 to /home/99999, and then /usb/100000 and up, until one gets `server_full`. That's after 147,450 of them. Send `{"call":"discard","from":"/home","names":["0"]}`, and connect a second window.

**Right answer.** The discard is accepted and finishes, and the new window is served. NOTES.md says that the tree stops growing at 70%, and that "discards are still taken, until waiting orders or open questions have filled 75%". There were no orders or questions here.

**What it did.** The discard of that one empty folder was refused as `server_full`, and the new connection was reset with no `goodbye` (3 of 3). `purge` and `empty_trash` were refused too, so nothing could free any memory. Each new connection logged a panic: `the shared state can't grow, because the process is near its memory limit`. It was the same 70 s later, and still nobody could connect 70 s after the last window had left.
- Files do it too: with `32M` and the same steps, 131,069 empty files with their names padded to 16 bytes.
- It depends on the limit and the names. On eight volumes, I filled 28 limits from `16M` to `128M` in three ways each, and 7 of those 84 servers locked up. The others took the discard and the new window.

### For the owner to decide
7. **A full server can't list a large folder.** With 50,000 files in /home and the memory filled, `list` got `server_full` with `32M`, `64M` and `128M` (names of 20, 100 and 255 bytes). So I can't see what to discard there. NOTES.md lets any call be refused for memory, but also says "Listing always works".
8. **A memory limit caps the windows,** at 8 with `32M`, 16 with `64M` and 32 with `128M`. The next gets a `goodbye` of `server_full`. README.md's limits don't mention that.

### What else I tried, with no fault found
- About 60 disconnects in the middle of a move of up to 50,000 folders, with discards waiting behind unfinished copies, three of them on a full server. No discard ran.
- Filling the memory and discarding it all, three times over on each of three limits. Nearly all of the room came back each time.
- Calls of about 1 MiB on a full server, with 10,000 and 99,999 names, or a million open brackets.
- 1,000 copies at once from ten windows, which took 5.6 s where one took 4.9 s. The 1,001st operation was refused. 999 waiting discards of 10,000 names each took about 0.1 s apiece to accept.
- CRLF, a leading space, a blank line, a call cut off before its newline, an HTTP request, and bad `--volume` and `--speed` options.
