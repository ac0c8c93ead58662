# Reviews
Gaps 1, 2, 5, 6 and 7 have since been mended, by "Mend five faults in trimming and recovering".

## 2027-01-09, after "Let a trim keep spare checkpoints"
**No bug found.** The gaps below are all named in README.md or NOTES.md, but could hurt a user. Logs are written as in TICKET.md.

### What was tried
All of it went through a separate program that imports the package.
- 3,000 random runs, with 72,664 steps, against a new model that tries every cut of the whole logs. They mixed additions (2,961 refused), joining processes, trims with 0 to 3 or 2^56 spares (530 whose counted checkpoints clashed), rollbacks past damaged checkpoints, both searches, and saving as JSON and as bytes. Positions crossed 2^31, 2^32 and 2^53, or were near 2^56. Ids included the empty one, NUL, quotes, line breaks and look-alike accents. No answer differed.
- Histories of one to three million entries: a star of 500,000 processes, a token ring, messages to oneself, and 400-byte ids that differ only in the middle. Each was built, questioned, trimmed, saved and resumed in about 3 s or less. Resuming 500,000 carried messages with evenly spaced sends took about 0.1 s.
- A log that ends at 2^56, and a negative `Int` as the number of spares. That one panics in the caller, as it isn't a `Size`.

### For the owner to decide, worst first
1. **With spares, one quiet process stops the logs that heard from it from ever being trimmed.** Begin with `?go | | # # # !go #`, where process 2 starts the others and is then done. Add `!m # | ?m #` 100,000 times, with new ids, and a trim with 1 spare after each. The rollback line reaches [200001, 200000, 5], but the start stays at [0, 0, 3], and all 400,003 entries after it are kept. Every trim goes through them again, so the run took 289 s, against 0.03 s with no spares (10,000 rounds took 1.7 s, and 40,000 took 15 s). No call reports it, and by README.md's rule none of those two processes' checkpoint files may be deleted. Only a trim with no spares, which forgets everyone's, or a new checkpoint in log 2 gets past it. This is the cost of the open question in NOTES.md. Should there be a way to ask for no spares of a process that has finished?
2. **README.md's `recover` loses the spares just when they're needed.** Trim the ticket's H with 1 spare. If process 0's checkpoint at 6 is damaged, the search gives [4, 4]. After the plain trim and resume in `recover`, it gives none, and `recover` saves that over the old file before any checkpoint has been loaded. The warning is only in the next section. Should the one recovery example be the one that keeps spares?
3. **A useless or damaged checkpoint uses up a spare.** Trim `# # ?a # !b # | !a ?b #` with 2 spares. The start is [2, 0], and one of process 0's two spares is the useless checkpoint at position 4. If those at 6 and 2 are damaged, the search gives none, though the whole logs give [1, 0]. Likewise `# # #` with 1 spare starts at [2] even if that checkpoint is known to be damaged, and then has nothing behind the one at 3. Should only usable checkpoints count?
4. **Lost messages slow every later trim, for good.** The ticket's case 7 with plain trims takes about 0.3 s. If one message in 100 is never received, it takes 30 s and ends with 5,000 carried, and the time grows with the square of the run's length. Should there be a call that gives up on a message?
5. **A batch that's added twice is accepted if a trim came between.** Trim `!a # | ?a #`, and add the same entries again, as a program would that crashed after saving but before deleting its own logs. The whole logs would refuse that, but here the rollback line becomes [4, 4], which names checkpoints that were never taken. README.md warns of reused ids, but not of this way to get them. Should its example skip the entries before `ends()`?

## 2027-01-09, a second review of the same code
**No bug found.** This one looked at whole recoveries, at other kinds of build and at what the review above left out. Its five gaps still stand, and these follow on from them.

### What was tried
- 5,000 runs of up to seven banks that move money, in a program that imports the package and recovers as README.md says. Their 149,573 crashes mixed several crashed processes with live ones, lost log ends, damaged checkpoints, spares, and deleting useless and old checkpoint files. The money always added up, and no deleted file was ever needed. Delivering the wrong messages on purpose was caught.
- The tests as JavaScript and as Wasm, test/large.stet as JavaScript, and 300 of the bank runs as JavaScript and as native and Wasm releases. All agreed. A page that imports the package builds, as do libraries for C, Python, JavaScript and Wasm.
- README.md's three examples under `must not panic` and `must terminate`, and conditions that loop, read the history, run another search or are passed on by a wrapper. All were proved. Six ways to change a history's fields from outside were all refused.
- Half a million small additions and trims after a burst or a backlog (under 1 s), six patterns of ids that might hash alike, and keeping 100 histories that had each been large (their memory was freed).
- A saved history, as JSON and as bytes, cut short at every byte (always refused) and with each byte changed (no panic, but see 10).

### For the owner to decide, worst first
6. **README.md's cycle deletes messages that it later tells you to deliver.** In "A running history", b is sent at (0, 1), the history is saved, and the comment says to delete the logs up to `ends()`. After the crash, `recover` says to deliver b, but has only its id and its send. A program that kept a message's contents and addressee in those logs has lost them. Should README.md say to keep those for every message that's carried or sent from the start on?
7. **A program that trims can miss the moment that it's watching for, even if it searches before every trim.** Look for process 0 at position 1 and process 1 at position 2. In `. # | #` there's no such cut yet. Trim, add `| .` and search again: there's still none, though the whole logs give [1, 2]. "From the start on" allows that, but a watcher for a bad state would take it to mean that it never happened. Should README.md warn of it, or a trim be able to stop at a given cut?
8. **Processes that checkpoint on their own timers can stop a plain trim from freeing anything.** Four processes send to each other at random, and each takes a checkpoint after every 100 messages of the whole system, 25 apart. Add 10 messages at a time, with a trim after each. After 30,000 rounds the start was still [0, 0, 0, 0], all 612,000 entries were kept, and the run took 175 s (5,000 rounds took 2.5 s). The answer is right, as this is the domino effect. But README.md says to trim "as often as you like", and its only example of a stuck line is a process that stops taking checkpoints. Should it say that the checkpoints have to be coordinated, and to trim less often while the start isn't moving?
9. **Putting back the sends that a crash lost takes a whole `add` for each.** A refusal names just one. Take 250,000 rounds of `!m # | ?m #`, with the last 2,000 missing from log 0. Adding each send as it's named took 48 s, against 0.14 s with none missing. Should a refusal list them all?
10. **A damaged save can resume as another history.** In README.md's history.json, changing `"start":[3,2]` to `"start":[7,2]` is accepted, and the rollback line then names a checkpoint that was never taken. `resume` can't tell. Since the ticket expects stored files to be damaged, should the example save a checksum?

### Also seen
- A development build for Wasm fails for a program that makes a `History`. `stet run --wasm` on README.md's first example prints "Logs%where…: it has no code. This is a bug in Stet", and so does `stet build --lib wasm --dev`. Plain builds and releases for Wasm work, as does `stet test --wasm`.
- A caller's record that holds a `Message` can't be `Json`, so the answer of `in_flight` has to be converted before it's saved. `Carried` can be saved as it is.
