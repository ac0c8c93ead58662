# Notes

## Rules that must always hold
After a trim, rules 1 to 8 are about the cuts from the start on, and the entries and messages that are kept or carried.
1. No cut that I'm given includes an event without all its causes.
2. A rollback line is made of checkpoints, and keeps as much of every log as any consistent choice of checkpoints could.
3. The earliest cut meets my condition in every process, and no consistent cut that meets it is earlier in any log. I'm told that there's none only if there's none.
4. The messages in flight across a cut are exactly those sent inside it and not received inside it, each listed once.
5. A checkpoint is called useless exactly when it can never be used, so deleting it never costs me a rollback line.
6. Logs that could have happened are accepted, whether they're given whole, added to or resumed. A cut, a start that I resume from, or the positions that I add from are refused only if they don't fit the logs. Logs whose messages form a causal loop are always refused. The loop or other fault that I'm shown is really there, and a refusal changes nothing.
7. My condition is only asked about processes that exist and positions from the start to the end of their logs, and at most once about each in one search.
8. Every call ends without a panic, whatever numbers I pass, if my condition does.
9. However I add, trim and resume, if I reuse no id, the rollback line is that of the whole logs. So are the useless checkpoints among those kept, and the consistency and messages in flight of every cut from the start on.
10. A trim never passes my limit, or forgets a spare that I asked for. If a process could restore one of that many checkpoints before the rollback line, it still can afterward.
11. Wherever I crash in README.md's cycle or its recovery, recovering names only checkpoints that were taken, keeps my spares, and has the contents of every message that I must deliver.
12. If I watch as README.md shows, I find the same earliest cut as the whole logs give. After a rollback, those are the logs without the undone entries. So a watcher keeps each log from where its process first met the condition, since missing the moment is worse than keeping entries.

## Other rules
- A message may be lost, may overtake another, and may go to its own sender. It has one receiver, so a broadcast is a send for each receiver, and a message that the network delivered twice is refused.
- Ids are compared byte for byte, across all the logs.
- An extra list in an addition is a process that joins, even if it's empty.
- A checkpoint isn't useless just because it's before the rollback line.
- Spares are counted back from the rollback line, even if a limit is before it.
- Messages in flight are in the order of their sends, and useless checkpoints in their own order, both log by log.
- The messages in flight can be listed for a cut that isn't consistent. One that's received inside it but sent after it isn't among them.
- With no processes, the only cut is the empty one, which is consistent and meets every condition.
- A refusal shows one fault, even if there are several:
  - In logs or an addition, a loop is looked for last. The one that's shown may start at any of its messages, and may not be the shortest. If an addition repeats a send or a receive that the history has, the history's is named first.
  - `resume` checks the size of the start, then the carried messages in the order given, and then the entries. A message that's listed twice is refused for its id.
  - A cut of the wrong size is refused for that. Otherwise the first log that it doesn't fit is named, whether it's before the start or past the end.
