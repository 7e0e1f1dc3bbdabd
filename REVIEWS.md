# Reviews

## 2027-01-07, after changes of hold times were added
**No bug found.**

### What was tried
All of it went through a separate program that imports the package.
- The ticket's seven cases.
- 300,000 random calls, against a second model written for this review, comparing each answer, condition and list of deviations. They had many ties, holds of zero, times before 1970, 37,000 changes and 9,000 strikes. Nothing differed.
- The largest times and hold times, ids and positions that don't exist, and notes of invisible characters.
- Getting around the ban on `change_hold_times` by a closure, a stored function or a vessel's fields, and copying a ledger by `Frozen`, a constant or `..`. None compiles.
- Speed. Half a million batches, changes, opt-ins or vessels each take under 0.5 s. Replaying 50,000 batches and 500 strikes in one vessel takes 1 s.

### For the owner to decide
None of these breaks a rule, but each could hurt a plant. Each starts as the ticket's cases do, with holds of 72/24 and a full cleaning at hour 0.

1. **A backdated change clears an overdue vessel.** A batch runs from 1 to 2, and a full cleaning at 40 is refused with `needs_extended_cleaning(26)`. Then change to 72/48, dated 26. The same cleaning is now accepted, a question at 40 gets yes, and no deviation is listed. The history doesn't show that the change came after the refusal. Is the marking enough to guard against that?
2. **A change gets a true exit refused,** as an opt-in once did. A batch enters at 2 and leaves at 6. Before the operator records that, a supervisor changes to 96/24 at 9. The exit at 6 gets `out_of_order(9)`. If the operator records it at 9, a full cleaning at 32 is accepted, where only an extended one will do. The ticket asks for this time order. The safe way is to strike the change, record the exit and make the change again, which README.md doesn't say.
3. **A shorter time that's recorded late exposes nothing.** The clean hold was cut to 24 at hour 10, but a batch runs from 50 to 51 before anyone records that. A change at 10 gets `out_of_order(51)`, and one at 51 leaves the batch off the list. To list it, the plant has to strike the work since 10, and record it again.
4. **An old change can't be corrected, only struck.** A batch runs from 1 to 2. Change to 720/48 at 3, meaning 72/48. There's a full cleaning at 40, and two more batches, with a full cleaning between them. Strike the change. Both batches are listed and the vessel is overdue, though 72/48 allowed them, and the right change at 3 gets `out_of_order`.
5. **A longer time doesn't revive a clean hold that has run out.** After a change to 96/24 at 80, a question at 80 gets `clean_hold_expired(72)`. This is the open question in NOTES.md. It costs a cleaning, and is never an unsafe yes.

The limits that the owner has already accepted are as README.md gives them. Each of these still ends in a yes: a penicillin batch charged into an occupied vessel, which can't be recorded, a campaign batch that stood for a year, an overdue vessel added again under another spelling, a cleaning that's sent twice, another ledger's id, and an opt-in that replaces a lower limit that was dated ahead.
