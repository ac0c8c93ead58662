# cuts
Finds the global moments that could have existed in the logs of several processes that exchange messages: where to roll back to after a crash, which messages to deliver again, which checkpoints to delete, and the first moment when a condition held in every process.

Add it with `stet add PATH_TO_THIS_FOLDER local/cuts`, and then:

```stet
import local/cuts { History }

fn main() {
  history = History.new([
    [:send("ask"), :checkpoint, :receive("reply"), :send("thanks")],
    [:checkpoint, :receive("ask"), :send("reply"), :receive("thanks"), :checkpoint],
  ])

  line = history.rollback_line()
  Console.print("{line}")  // [2, 1]
  for message in history.in_flight(line) { Console.print(message.id) }  // ask

  // The first moment when process 1 had logged three entries.
  if history.earliest_cut((process, position) => process != 1 or position >= 3) is some(cut) {
    Console.print("{cut}")  // [1, 3]
  }

  // If only process 1 crashed, process 0 may also stay where it is.
  after_crash = history.latest_cut((process, position) => {
    history.can_restore(process, position) or (process == 0 and position == history.logs[0].size)
  })

  Console.print("{after_crash else []}")  // [4, 5]
}
```
demo/main.stet is a longer program.

## Logs and cuts
A log is a list of `:local`, `:checkpoint`, `:send(id)` and `:receive(id)` entries. Processes are numbered from 0, in the order of their logs. An `Event` names one entry by its `process` and `index`. A `Message` has an `id`, the event that sent it, and the one that received it, if any did.

A **cut** has a position for each log, which is the number of its entries that are inside the cut. So a checkpoint at index 1 is restored by position 2. Position 0 counts as a checkpoint too, and means starting over. A cut is **consistent** if all that's received inside it is sent inside it.

| Call | What it does |
|-|-|
| `History.new(logs)` | Accepts logs that could have happened. It fails with `:causal_loop(messages)`, `:sent_twice`, `:received_twice` or `:never_sent`. Each names the entries at fault, and prints as a sentence. |
| `rollback_line()` | Returns the latest consistent set of checkpoints, as a cut. |
| `useless_checkpoints()` | Lists the checkpoints that are in no consistent set, even if every process takes one more at the end of its log. |
| `earliest_cut(holds)` | Returns the earliest consistent cut where `holds(process, position)` is true of every process, or none. A condition may come and go. |
| `latest_cut(holds)` | The same, for the latest. |
| `can_restore(process, position)` | Says whether a position is 0 or is just after a checkpoint. |
| `is_consistent(cut)` | Says whether a cut is consistent. |
| `in_flight(cut)` | Lists the messages that are sent inside a cut, and received after it or never. |

The last two fail with a `BadCut` unless the cut has a position in every log.

Pass each log whole, from its start:
- **Don't trim old entries.** A message whose receive was trimmed away looks lost, so `in_flight` lists it, and you'd deliver it twice. Position 0 would no longer mean starting over, either.
- **To delete a checkpoint, turn its entry into `:local`.** Taking it out would move every later entry.
- **If a crash lost the end of a log,** a receive may be refused as `:never_sent`. Add each such send to the end of the crashed process's log, and the rollback line will undo its receive.

A call takes time in proportion to the number of entries and processes, except that `useless_checkpoints` also sorts its answer. With two or three million entries, `History.new` takes about half a second, and a question about a tenth of a second or less. A condition may be asked about every position from 0 to the size of each log, so have it look its answer up, and not replay the log.

A program with `must not panic` and `must terminate` can make any of these calls. Those lines cover its conditions too, so have them look things up with `get`.

## What's proved
These hold for all logs, and are stated in terms of the entries that you pass in. The definitions are at the end of cuts.stet and src/problems.stet, and the rules that compare several calls are in proved.stet.
- Logs are accepted exactly when they could have happened: no id is sent or received twice, every receive has a send, and all the entries can be put in one order that has each after its causes. So accepted logs have no causal loop. If logs are refused, the problem that's shown is really there.
- No cut that's returned includes an event without all its causes, however far back they're followed. An event's causes are the earlier entries of its log, the send of what it receives, and their causes in turn.
- The rollback line is made of checkpoints, and keeps as much of every log as any consistent choice of checkpoints.
- The earliest cut meets the condition, and no consistent cut that meets it is earlier in any log. It's none only if there's no such cut. The same goes for the latest, the other way around.
- A condition is only asked about a process that exists, and a position from 0 to the size of its log. One search asks at most once about each.
- `can_restore`, `is_consistent` and `in_flight` give exactly the answers above, with each message once. The last two refuse only cuts that don't fit the logs, and the `BadCut` has the real sizes, or a log that the cut really overruns.
- A checkpoint is listed as useless, once, exactly when no consistent cut passes through it whose other positions are checkpoints or ends of logs. It stays useless however the logs grow, even if processes join. One that isn't listed is in a consistent set if every process's next entry is a checkpoint. If they log other things first, it may still become useless.
- If you turn any useless checkpoints into `:local` entries, the logs are still accepted, and the rollback line is the same as it would have been, now and however they grow. The other checkpoints are just as useless or usable as they would have been, so you can do it again.
- Every call ends without a panic, provided that your condition does too and memory doesn't run out.

### Where the proofs stop
- The searches that take a condition are proved for one that's any set of positions (proved.stet). That stands for every condition that always returns. `stet prove` notes that a few lines of src/earliest.stet aren't proved where nothing calls them, but they are for proved.stet.

## What's only tested
- That taking useless checkpoints out of the logs altogether only shifts the rollback line's positions.
- That adding the sends that a crash lost after a log's last checkpoint gives the same rollback line as the whole logs.
- Which problem is shown when logs or a cut have several, and the wording of the error messages.
- Speed, on histories of up to three million entries or half a million processes (test/large.stet).
- That `stet add` warns of no guard or loop, that a program with those two `must` lines can be released, and that the example above prints what it says (test/importer.sh).

The tests also compare the answers with a slow model that tries every cut of small histories, follows each event's causes back, and runs the logs one entry at a time. No rule rests on a check at run time.
