# Notes

## Open questions about the spec
- **Should logs with a part missing be supported?** Here they aren't. If a crash lost a send that another process received, they're refused, and there's no rollback line until the caller adds that send. If old entries were trimmed and a send outlived its receive, nothing can tell, and the message is listed as in flight. The alternative is for the caller to say which logs crashed or were trimmed.
- **Does the start of a log count as a checkpoint?** Here it does, since a process can start over. So there's always a rollback line, though it may keep nothing.
- **Does "can never be used" look ahead?** Here it does. A checkpoint isn't useless if it only lacks checkpoints that the other processes could still take, since a caller who deleted it would lose a usable one.
- **Is a checkpoint from before the rollback line useless?** Here it isn't, if it's in a consistent set, since one could still roll back that far on purpose. So a caller who only wants the latest line can delete more than is listed.
- **May a message have several receivers?** Here it may not, as the spec links a send to one receive. A broadcast is a send for each receiver, and a message that the network delivered twice is refused too.

## Rules that must always hold
1. No cut that I'm given includes an event without all its causes.
2. A rollback line is made of checkpoints, and keeps as much of every log as any consistent choice of checkpoints could.
3. The earliest cut meets my condition in every process, and no consistent cut that meets it is earlier in any log. I'm told that there's none only if there's none.
4. The messages in flight across a cut are exactly those sent inside it and not received inside it, each listed once.
5. A checkpoint is called useless exactly when it can never be used, so deleting it never costs me a rollback line.
6. Logs whose messages form a causal loop are refused, and the loop that I'm shown is really there. Logs that could have happened are accepted.
7. My condition is only asked about processes and positions that exist, and at most once about each in one search.
8. A cut is refused only if it doesn't fit the logs, and I'm told what's really wrong with it.
9. Every call ends without a panic, if my condition does.

## Other rules
- A message may be lost, may overtake another, and may go to its own sender.
- Ids are compared byte for byte, across all the logs.
- If logs have several problems, one is shown. A loop is looked for last, and the one that's shown may not be the shortest.
- A cut of the wrong size is refused for that. Otherwise the first log that it overruns is named.
- Messages in flight are in the order of their sends, and useless checkpoints in their own order, both log by log.
- The messages in flight can be listed for a cut that isn't consistent. One that's received inside it but sent after it isn't among them.
- With no processes, the only cut is the empty one, which is consistent and meets every condition.
