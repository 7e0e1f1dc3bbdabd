# Notes

## Open questions about the spec
None. README.md has the owner's answers, as rules and known limits.

## Rules that must always hold
Rules 1 to 4, 7, 8, 10, 11, 13 and 16 are about the standing records, which are those that haven't been struck. So striking an entry can lower a campaign count, and striking an opt-in brings back one that it replaced.

1. A batch enters only a vessel that was cleaned and is within its clean-hold time, or one that is continuing a same-product campaign under its limit, unless it's listed as a deviation.
2. Campaign reuse happens only through the marked function.
3. The campaign count resets only on a full cleaning.
4. A vessel left dirty past its dirty-hold time is refused until an extended cleaning is recorded, even if its hold times are changed with a date after that time ran out. A change goes by its date, even if it's backdated.
5. The answer that an operator gets is the one that the ledger acts on, and a batch that the rules allow is never refused.
6. No record is lost or rewritten, an id never stops finding its record, and a refused call changes nothing.
7. An opt-in never gets a cleaning or an exit refused, nor an entry of another product.
8. No batch reuses a vessel under an opt-in that's dated after its entry, or that had been replaced by then, unless it's listed as a deviation.
9. A ledger can't be copied.
10. Every standing entry that the rules would refuse, given the standing records before it, is listed as a deviation.
11. After a deviation, no batch gets a yes until a cleaning, which must be extended if the vessel was overdue.
12. A strike erases and rewrites nothing in the history, and a struck record never counts toward a yes.
13. A vessel's hold times are those of its latest standing change, whatever its date, or else those that it was added with.
14. Recording a change of hold times never puts a batch on the list of deviations, or takes one off.
15. Recording a change of hold times never alters the answer to a cleaning, entry, deviation, exit, opt-in or question that's dated before it.
16. A batch that reused a vessel with no standing opt-in to allow it is listed as a deviation.

## Other rules
- A hold time includes its last instant: with a clean-hold time of 72 hours, a batch may enter exactly 72 hours after the cleaning. A change of hold times at that instant still finds the hold running.
- A cleaning has one time, which is when it was finished. That has to be within the dirty-hold time, and it starts the clean-hold time.
- A vessel whose clean-hold time has run out needs only a full cleaning. Cleaning a vessel that is still clean starts its clean-hold time again.
- A vessel holds one batch at a time, and can't be cleaned with a batch in it.
- Different vessels' records need no time order between them.
- An opt-in doesn't undo an entry that's already recorded, even one that shares its time.
- Names of products and vessels are compared exactly, so "Aspirin" and "aspirin" are two products.
- Batches that entered before the opt-in, since the latest cleaning, count toward its limit.
- White space in a note includes Unicode's spaces and zero-width characters. A note that's accepted is kept exactly as it was given.
- Asking for the deviations of an unknown vessel is refused, so that it can't be read as "nothing to hold".
- A strike's record has no product.
