# Notes

## Open questions
- **Does "discarding" mean a trash can?** The spec never mentions one, or restoring, so a discard removes for good. A window that wants a trash can moves things into a folder of its choice.
- **Should an operation outlive its window?** Nobody would be left to answer its questions or read its account, so it's canceled when its connection ends.
- **Should the tree survive a restart?** It's simulated, so it lives in memory and starts empty.
- **Should a question time out?** It doesn't, so an unanswered one holds up overlapping operations until its window answers, cancels or disconnects.

## Rules that must always hold
1. A move never removes my source before its copy is complete.
2. Canceling never leaves half a file, and never costs me the thing that was being replaced.
3. A folder can't be moved inside itself.
4. "Apply to all" affects only the operation that asked, and nothing is overwritten unless I said so.
5. Operations on overlapping folders wait their turn, and the others don't wait for them.
6. Every operation ends with an account that names each of its files exactly once.
7. A volume never holds more than fits on it.
