# Reviews

## 2027-01-07, at f6c6e9d

Two bugs. Both took a memory limit and a folder that's well over a hundred levels deep, with long names at each level. That's rare, but within README.md's limits. I found none in `rename`.

Each case runs the built server with `--volume home=1000000000000 --volume usb=1000000000000`.
- **A deep folder of D × N × L** is /home/a, /home/a/a and so on, D folders in all. Each holds N empty files, named `0` to N − 1 and padded on the left with `f` to L bytes.
- **To fill the memory,** make three folders with 240-byte names under /usb, each in the last. In the deepest, make files with 250-byte names and 256-byte contents until one gets `server_full`.

### Bug 1: a running discard's cancel is refused, and the files are then discarded
**Input.** With `STET_MEMORY=128M`, make a deep folder of 300 × 100 × 80, and fill the memory. Send `{"call":"discard","from":"/home","names":["a"]}`. When it stalls, after about 500 lines of its account, send `{"call":"cancel","operation":1}`.

**Right answer.** `ok`, no more files removed, and an ending of `canceled`. NOTES.md says that once an operation's turn has come, a cancel isn't refused for the size of its account, and README.md that a cancel needs very little memory.

**What it did.** The cancel was refused as `server_full`. The discard then went on, and ended as `finished` with all 30,300 files and folders gone for good. That happened in 2 of 9 such cancels, and the others got `ok`.

This gave the refusal in 3 of 3 tries: with `256M`, discard a deep folder of 380 × 260 × 255, which stalls after 2,000 lines. Then fill the memory from a second window, and cancel. There the discard stayed stalled, as in bug 2.

### Bug 2: an operation on a deep folder never ends, even if it's canceled
**Input.** With `STET_MEMORY=64M`, make a deep folder of 380 × 100 × 255. The server isn't full, and still takes `make_file`. Send the same discard.

**Right answer.** It ends as `finished`, with 38,380 `discarded` lines, as it does in two seconds with `128M`. Rule 8 says that every accepted operation ends, however little memory is left, and NOTES.md that a discard "finishes whatever its size, even on a full server".

**What it did.** No notice came in 150 s, not even `started`, though the window kept reading. The log repeated `a step of operation 1 was stopped: "the work ran out of memory"`. A cancel got `ok` and `started`, but no account and no `ended` in another 60 s. A second window's copy into /home waited all that time, until the first window disconnected. Discarding the folder a hundred levels at a time, from the bottom, worked.
- A `copy` or a `move` of that folder into /usb, or a `trash` of it, sent `started`, and then no account and no `ended` in 90 s. One that doesn't fit should end as `aborted`, with its whole account.
- On a full server with `128M`, 150 × 80 × 255 was enough. The discard removed about 500 files, and then no more in 60 s. 120 × 80 × 255 finished, and so did 380 × 260 × 255 with no limit set.

### For the owner to decide
NOTES.md allows each of these. I saw each one, and each could hurt a user.
1. **A rename can put another file under a waiting discard.** While a discard of /home/a waited, a second window renamed `a` to `old`, and `b` to `a`. Both got `ok`. The discard then removed what had been `b`, for good. Should a waiting operation's sources be `busy` too?
2. **A discard goes ahead when the copy that it waited for has failed or been canceled.** I copied a 500-byte file into a volume of 100, and queued its discard. The copy failed as `no_space`, and the only copy was discarded.
3. **A full server may not let me cancel a waiting discard.** With `64M` and 50,000 files, the cancel got `server_full`, and the discard removed them all when its turn came.
4. **Replacing a folder removes its files with no record.** An empty folder replaced one that held a file. Neither the question nor the account mentioned that file, though SPEC.md promises an account of every file.
5. **`busy` refuses renames that the ticket allows.** While a copy of `e` into /usb had a question open, the unrelated /usb/a couldn't be renamed, and questions never time out. This is NOTES.md's open question.
6. **A restore can fail for reasons that have nothing to do with the item.** It fails as `no_destination` once its folder is renamed, and a full server refuses to restore even a one-byte file.

### What else I tried, with no fault found
- About 21,000 random operations of every kind and 27,000 renames from a second window, with random answers and cancels, on small volumes. After each operation, a separate model applied its account, and compared the tree, the trash, the totals, the last progress and each volume's counts. No reserved room was left at the end.
- Renaming, listing, trashing, restoring, moving and discarding a full volume, and canceling a waiting copy of it, with short, longest and 500-deep paths. A rename took 0.1 to 1.9 s.
- 99,000 batches from ten windows and then `empty_trash`, "apply to all" on 49,000 clashes, and a cancel partway through a large discard.
- Renames that lengthen up to 40,000 paths on a nearly full server, 100,000 renames with `32M`, and discards of large flat folders on a full server.
- Odd names and paths, bad UTF-8, repeated fields and names, extreme numbers, and lines on both sides of 1 MiB.
- Another window's answer and cancel, a repeated answer, a disconnect with a discard waiting behind a copy, and a shutdown.
