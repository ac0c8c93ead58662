# Notes

## Open questions about the spec
- **Should a watcher's logs be freed at the risk of missing a moment after a rollback?** README.md's `watch` keeps each log from where its process first met the condition, since a rollback to the start could make that position part of the moment. So a condition that one process meets early stops that log from being trimmed until the watch ends. Rule 14 comes first, and README.md gives a later limit for programs that never roll back.

## Rules that must always hold
After a trim, rules 1 to 9 are about the cuts from the start on, and the entries and messages that are kept or carried.
1. No cut that I'm given includes an event without all its causes.
2. A rollback line is made of checkpoints, and keeps as much of every log as any consistent choice of checkpoints could.
3. The earliest cut meets my condition in every process, and no consistent cut that meets it is earlier in any log. I'm told that there's none only if there's none.
4. The messages in flight across a cut are exactly those sent inside it and not received inside it, each listed once.
5. A checkpoint is called useless exactly when it can never be used, so deleting it never costs me a rollback line.
6. Logs whose messages form a causal loop are refused, and the loop that I'm shown is really there. Logs that could have happened are accepted, whether they're given whole, added to or resumed.
7. My condition is only asked about processes that exist and positions from the start to the end of their logs, and at most once about each in one search.
8. A cut is refused only if it doesn't fit the logs or is before the start, and I'm told what's really wrong with it. So are a start that I resume from, and the positions that I add from.
9. Every call ends without a panic, whatever numbers I pass, if my condition does.
10. However I add, trim and resume, if I reuse no id, the rollback line is that of the whole logs. So are the useless checkpoints among those kept, and the consistency and messages in flight of every cut from the start on.
11. A refused addition or trim leaves the history exactly as it was.
12. A trim never passes my limit, or forgets a spare that I asked for. If a process could restore one of that many checkpoints before the rollback line, it still can afterward.
13. Wherever I crash in README.md's cycle or its recovery, recovering names only checkpoints that were taken, keeps my spares, and has the contents of every message that I must deliver.
14. If I watch as README.md shows, I find the same earliest cut as the whole logs give. After a rollback, those are the logs without the undone entries.

## Other rules
- The start of a log counts as a checkpoint, so there's always a rollback line, though it may keep nothing.
- "Can never be used" looks ahead. A checkpoint isn't useless if it only lacks checkpoints that the other processes could still take, or because it's before the rollback line.
- A message has one receiver. A broadcast is a send for each receiver, and a message that the network delivered twice is refused.
- A message may be lost, may overtake another, and may go to its own sender.
- A carried message stays carried until a trim passes its receive, so a lost one is carried for good.
- Every checkpoint before the rollback line counts as a spare, even a useless one. Spares are counted from that line, even if a limit is before it.
- A number of spares is a `Size`, as positions are, so it can't be negative.
- Ids are compared byte for byte, across all the logs.
- If logs or an addition have several problems, one is shown. A loop is looked for last, and the one that's shown may start at any of its messages, and may not be the shortest.
- If an addition repeats a send or a receive that the history has, the history's is named first.
- An extra list in an addition is a process that joins, even if it's empty.
- `resume` checks the size of the start, then the carried messages in the order given, and then the entries. A message that's listed twice is refused for its id.
- A cut of the wrong size is refused for that. Otherwise the first log that it doesn't fit is named, whether it's before the start or past the end.
- Messages in flight are in the order of their sends, and useless checkpoints in their own order, both log by log.
- The messages in flight can be listed for a cut that isn't consistent. One that's received inside it but sent after it isn't among them.
- With no processes, the only cut is the empty one, which is consistent and meets every condition.
