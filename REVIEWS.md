# Reviews

## 2027-01-09, after "Let a trim keep spare checkpoints"
**No bug found.** The gaps below are all named in README.md or NOTES.md, but could hurt a user. Logs are written as in TICKET.md.

### What was tried
All of it went through a separate program that imports the package.
- 3,000 random runs, with 72,664 steps, against a new model that tries every cut of the whole logs. They mixed additions (2,961 refused), joining processes, trims with 0 to 3 or 2^56 spares (530 whose counted checkpoints clashed), rollbacks past damaged checkpoints, both searches, and saving as JSON and as bytes. Positions crossed 2^31, 2^32 and 2^53, or were near 2^56. Ids included the empty one, NUL, quotes, line breaks and look-alike accents. No answer differed.
- Histories of one to three million entries: a star of 500,000 processes, a token ring, messages to oneself, and 400-byte ids that differ only in the middle. Each was built, questioned, trimmed, saved and resumed in about 3 s or less. Resuming 500,000 carried messages with evenly spaced sends took about 0.1 s.
- A log that ends at 2^56, and a negative `Int` as the number of spares. That one panics in the caller, as it isn't a `Size`.

### For the owner to decide, worst first
1. **With spares, one quiet process stops the logs that heard from it from ever being trimmed.** Begin with `?go | | # # # !go #`, where process 2 starts the others and is then done. Add `!m # | ?m #` 100,000 times, with new ids, and a trim with 1 spare after each. The rollback line reaches [200001, 200000, 5], but the start stays at [0, 0, 3], and all 400,003 entries after it are kept. Every trim goes through them again, so the run took 289 s, against 0.03 s with no spares (10,000 rounds took 1.7 s, and 40,000 took 15 s). No call reports it, and by README.md's rule none of those two processes' checkpoint files may be deleted. Only a trim with no spares, which forgets everyone's, or a new checkpoint in log 2 gets past it. This is the cost of the open question in NOTES.md. Should there be a way to ask for no spares of a process that has finished?
2. **README.md's `recover` loses the spares just when they're needed.** Trim the ticket's H with 1 spare. If process 0's checkpoint at 6 is damaged, the search gives [4, 4]. After the plain trim and resume in `recover`, it gives none, and `recover` saves that over the old file before any checkpoint has been loaded. The warning is only in the next section. Should the one recovery example be the one that keeps spares?
3. **A useless or damaged checkpoint uses up a spare.** Trim `# # ?a # !b # | !a ?b #` with 2 spares. The start is [2, 0], and one of process 0's two spares is the useless checkpoint at position 4. If those at 6 and 2 are damaged, the search gives none, though the whole logs give [1, 0]. Likewise `# # #` with 1 spare starts at [2] even if that checkpoint is known to be damaged, and then has nothing behind the one at 3. Should only usable checkpoints count?
4. **Lost messages slow every later trim, for good.** The ticket's case 7 with plain trims takes about 0.3 s. If one message in 100 is never received, it takes 30 s and ends with 5,000 carried, and the time grows with the square of the run's length. Should there be a call that gives up on a message?
5. **A batch that's added twice is accepted if a trim came between.** Trim `!a # | ?a #`, and add the same entries again, as a program would that crashed after saving but before deleting its own logs. The whole logs would refuse that, but here the rollback line becomes [4, 4], which names checkpoints that were never taken. README.md warns of reused ids, but not of this way to get them. Should its example skip the entries before `ends()`?
