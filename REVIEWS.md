# Reviews

## 2027-01-07, after changes of hold times were added
**No bug found.**

### What was tried
All of it went through a separate program that imports the package.
- The ticket's seven cases.
- 300,000 random calls, against a second model written for this review, comparing each answer, condition and list of deviations. They had many ties, holds of zero, times before 1970, 37,000 changes and 9,000 strikes. Nothing differed.
- The largest times and hold times, ids and positions that don't exist, and notes of invisible characters.
- Getting around the ban on `change_hold_times` by a closure, a stored function or a vessel's fields, and copying a ledger by `Frozen`, a constant or `..`. None compiles.
- Speed. Half a million batches, changes, opt-ins or vessels each take under 0.5 s. Replaying 50,000 batches and 500 strikes in one vessel takes 1 s.

### For the owner to decide
None of these breaks a rule, but each could hurt a plant. Each starts as the ticket's cases do, with holds of 72/24 and a full cleaning at hour 0.

1. **A backdated change clears an overdue vessel.** A batch runs from 1 to 2, and a full cleaning at 40 is refused with `needs_extended_cleaning(26)`. Then change to 72/48, dated 26. The same cleaning is now accepted, a question at 40 gets yes, and no deviation is listed. The history doesn't show that the change came after the refusal. Is the marking enough to guard against that?
2. **A change gets a true exit refused,** as an opt-in once did. A batch enters at 2 and leaves at 6. Before the operator records that, a supervisor changes to 96/24 at 9. The exit at 6 gets `out_of_order(9)`. If the operator records it at 9, a full cleaning at 32 is accepted, where only an extended one will do. The ticket asks for this time order. The safe way is to strike the change, record the exit and make the change again, which README.md doesn't say.
3. **A shorter time that's recorded late exposes nothing.** The clean hold was cut to 24 at hour 10, but a batch runs from 50 to 51 before anyone records that. A change at 10 gets `out_of_order(51)`, and one at 51 leaves the batch off the list. To list it, the plant has to strike the work since 10, and record it again.
4. **An old change can't be corrected, only struck.** A batch runs from 1 to 2. Change to 720/48 at 3, meaning 72/48. There's a full cleaning at 40, and two more batches, with a full cleaning between them. Strike the change. Both batches are listed and the vessel is overdue, though 72/48 allowed them, and the right change at 3 gets `out_of_order`.
5. **A longer time doesn't revive a clean hold that has run out.** After a change to 96/24 at 80, a question at 80 gets `clean_hold_expired(72)`. This is the open question in NOTES.md. It costs a cleaning, and is never an unsafe yes.

The limits that the owner has already accepted are as README.md gives them. Each of these still ends in a yes: a penicillin batch charged into an occupied vessel, which can't be recorded, a campaign batch that stood for a year, an overdue vessel added again under another spelling, a cleaning that's sent twice, another ledger's id, and an opt-in that replaces a lower limit that was dated ahead.

## 2027-01-07, a second look
**No bug found.**

### What was tried
This looked where the review above didn't, through programs that import the package.
- Replay after an upgrade. Three earlier versions (cf402fc, c5679c3 and 734b3a1) each took 400,000 random calls. The 405,000 that they accepted replay today to the same ids, histories, conditions and deviations. Half a million batches are as quick as in the last two.
- Times with microseconds, at a hold's last instant and through JSON. Printed refusals with times before 1970 and after 9999. Names that are empty, hold a NUL, differ only in how an accent is encoded, or are 10 MB long.
- A hundred tasks that share a ledger, and all get a yes for one vessel. Just one entry is accepted.
- Getting around the ban by a trait, a port, a constant, a private module or a package in between. Editing what a getter lends. Copying a ledger in a list, a map, a box or `shared_state`. None compiles.
- Releasing a program that uses all four marked calls.
- Correcting old records as README.md says to, in small histories and in one of ten years.

### For the owner to decide
None of these breaks a rule. They're numbered on from the gaps above, and start the same way. The first four can end in an unsafe yes, or leave a bad batch off the list.

6. **A deviation that's found late doesn't list the batches that it spoiled.** Opt in for aspirin, limit 5, at 0. Aspirin runs from 1 to 2 and from 5 to 6. It then turns out that penicillin ran from 3 to 4. A deviation at 3 gets `out_of_order(6)`. One at 6 is accepted, but lists only the penicillin, and not the aspirin that followed it. Striking the work since 3 and recording it again lists both. README.md gives that remedy for a wrong record, but not for a missing one.
7. **A misspelled opt-in leaves reuse on.** Opt in for "aspirin", limit 5, at 0. A batch runs from 1 to 2. To turn reuse off, opt in for "Aspirin", limit 1, at 3. That's accepted, and a question for "aspirin" at 4 still gets yes. Should a limit of 1 be refused for a product that has no opt-in?
8. **Correcting an opt-in exposes nothing.** Opt in, limit 20, at 0, meaning 2. Batches run from 1 to 2, 3 to 4 and 5 to 6. Striking the opt-in gets `cannot_strike`, a limit of 2 at 0 gets `out_of_order(6)`, and one at 6 leaves the third batch off the list. Striking a mistyped change of hold times would list the batches that it let in.
9. **Recording work again can clear a real deviation,** if times are only dates. A batch runs from 0 to 0, and a deviation from 24 to 24. Then opt in, limit 3, at 24. The batch stays listed. Now strike its exit and its entry, as you must to correct an earlier entry or exit. Recording the deviation again gets `not_a_deviation`. As an ordinary entry it isn't listed, and the next batch gets a yes.
10. **Gap 2 applies to entries and cleanings too.** After a change at 9, a true penicillin entry at 5 gets `out_of_order(9)`, even as a deviation. Until it's recorded with a later time, aspirin gets a yes for the occupied vessel. Likewise, a change at 20 pushes a true cleaning at 4 to 20, which adds 16 hours to its clean hold.
11. **Correcting a very old entry is slow, and so is every restart after it.** Each strike goes through the vessel's whole history, and a restart repeats them all. With ten years at three batches a day, striking back a month takes 0.4 s, a year 5 s, and all ten years 41 s.

### Also noticed
If another *package* imports this one, `stet add` of that package exits with 3 and says NOT READY. It blames vessel.stet:423, `@batch_count += 1`, as unproved. The package is installed all the same, and `stet prove deps` and `stet release` both pass, so this looks like a false alarm from the toolchain. Adding cleanhold itself passes.
