# Notes

## Rules that must always hold
Rules 1 to 8 go by the standing records, which are those that haven't been struck.

1. A batch enters only a vessel that was cleaned and is within its clean-hold time, or one that is continuing a same-product campaign under its limit. Any other batch is listed as a deviation, judged by the records before it. That includes one that reused a vessel with no opt-in, or under one that was dated after its entry or had been replaced by then.
2. Campaign reuse happens only through the marked function.
3. The campaign count resets only on a full cleaning.
4. A vessel left dirty past its dirty-hold time is refused until an extended cleaning is recorded, even if its hold times are changed with a date after that time ran out.
5. After a deviation, no batch gets a yes until a cleaning, which must be extended if the vessel was overdue.
6. An opt-in never gets a cleaning or an exit refused, nor an entry of another product.
7. A vessel's hold times are those of its latest change, whatever its date, or else those that it was added with.
8. A change of hold times goes by its date, even if it's backdated. Recording one never alters the list of deviations, or the answer to a cleaning, entry, deviation, exit, opt-in or question that's dated before it.
9. The answer that an operator gets is the one that the ledger acts on, and a batch that the rules allow is never refused.
10. No record is lost or rewritten, even by a strike, and a struck record never counts toward a yes. An id never stops finding its record, and a refused call changes nothing.
11. A ledger can't be copied.

## Other rules
- A hold time includes its last instant: with a clean-hold time of 72 hours, a batch may enter exactly 72 hours after the cleaning. A change of hold times at that instant still finds the hold running.
- A cleaning has one time, which is when it was finished. That has to be within the dirty-hold time, and it starts the clean-hold time.
- A vessel whose clean-hold time has run out needs only a full cleaning. Cleaning a vessel that is still clean starts its clean-hold time again.
- A vessel holds one batch at a time, and can't be cleaned with a batch in it.
- Different vessels' records need no time order between them.
- An opt-in doesn't undo an entry that's already recorded, even one that shares its time.
- Names of products and vessels are compared exactly, so "Aspirin" and "aspirin" are two products.
- Batches that entered before the opt-in, since the latest cleaning, count toward its limit.
- White space in a note includes Unicode's spaces and zero-width characters. A note that's accepted is kept exactly as it was given.
- Asking for the deviations of an unknown vessel is refused, so that it can't be read as "nothing to hold".
- A strike's record has no product.
