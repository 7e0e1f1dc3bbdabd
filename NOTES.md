# Notes

## Open questions about the spec
None. README.md has the owner's answers, as rules and known limits.

## Rules that must always hold
1. A batch enters only a vessel that was cleaned and is within its clean-hold time, or one that is continuing a same-product campaign under its limit.
2. Campaign reuse happens only through the marked function.
3. The campaign count resets only on a full cleaning.
4. A vessel left dirty past its dirty-hold time is refused until an extended cleaning is recorded.
5. The answer that an operator gets is the one that the ledger acts on, and a batch that the rules allow is never refused.
6. No record is lost or rewritten, an id never stops finding its record, and a refused call changes nothing.
7. An opt-in never gets a cleaning or an exit refused, nor an entry of another product.
8. No batch reuses a vessel under an opt-in that's dated after its entry, or that had been replaced by then.
9. A ledger can't be copied.

## Other rules
- A hold time includes its last instant: with a clean-hold time of 72 hours, a batch may enter exactly 72 hours after the cleaning.
- A cleaning has one time, which is when it was finished. That has to be within the dirty-hold time, and it starts the clean-hold time.
- A vessel whose clean-hold time has run out needs only a full cleaning. Cleaning a vessel that is still clean starts its clean-hold time again.
- A vessel holds one batch at a time, and can't be cleaned with a batch in it.
- Different vessels' records need no time order between them.
- An opt-in doesn't undo an entry that's already recorded, even one that shares its time.
- Names of products and vessels are compared exactly, so "Aspirin" and "aspirin" are two products.
- Batches that entered before the opt-in, since the latest cleaning, count toward its limit.
