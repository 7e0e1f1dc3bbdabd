# Notes

## Open questions about the spec
1. **What is a "full cleaning"?** Taken to be the plant's normal validated cleaning. An extended cleaning counts as a full one too. A rinse between campaign batches is neither, and must not be recorded as a cleaning.
2. **How far does the campaign opt-in reach?** Taken to cover one product in one vessel, since that is what a plant validates. It stays in force across cleanings.
3. **Does the dirty-hold time run during a campaign?** Taken as yes, afresh from each batch's exit. Nothing caps a campaign's length in days, or how long a batch stays in a vessel, so a campaign can go on after a batch that stood for a year.
4. **What does a vessel with no history need?** Taken to be a cleaning of either kind. The ledger can't know how long it stood dirty before it was added. So an overdue vessel that's added again under another spelling, even with just a trailing space, gets by with a full cleaning. The alternative is to ask every new vessel for an extended one.
5. **Should the ledger record what the rules forbid, if it happened anyway?** Taken as no. A refused entry, or a full cleaning that came too late, fails and leaves no record, so the caller has to log the deviation. Later answers ignore it: if a refused penicillin batch is charged anyway during an aspirin campaign, the next aspirin batch gets a yes. The alternative is a call that records a deviation, and blocks the vessel until it's cleaned.
6. **How is a wrong record corrected?** The spec gives no way, so there is none. The package has no clock, so a record that is dated far in the future is accepted, and blocks its vessel until then.
8. **Does one program keep several ledgers?** Taken as no. Every ledger numbers its ids from 0, so a cleaning that's recorded with another ledger's id is credited to the wrong vessel, which then gets a yes. The alternative is to give each ledger a name that its ids carry.
10. **Can a vessel's hold times be revalidated?** Taken as no. New times need a new vessel under a new name, which starts with no history (see 4). The alternative is a call that records the change.
11. **May a cleaning be finished at the very time of an exit?** Taken as yes, since records may share a time. If times are only dates, a cleaning that's sent twice, before and after that day's batch, counts as a second cleaning. The alternative is to require a later time than the exit's.

## Rules that must always hold
1. A batch enters only a vessel that was cleaned and is within its clean-hold time, or one that is continuing a same-product campaign under its limit.
2. Campaign reuse happens only through the marked function.
3. The campaign count resets only on a full cleaning.
4. A vessel left dirty past its dirty-hold time is refused until an extended cleaning is recorded.
5. The answer that an operator gets is the one that the ledger acts on, and a batch that the rules allow is never refused.
6. No record is lost or rewritten, an id never stops finding its record, and a refused call changes nothing.
7. An opt-in never gets a cleaning or an exit refused, nor an entry of another product.
8. No batch reuses a vessel under an opt-in that's dated after its entry, or that had been replaced by then.
9. A ledger can't be copied.

## Other rules
- A hold time includes its last instant: with a clean-hold time of 72 hours, a batch may enter exactly 72 hours after the cleaning.
- A cleaning has one time, which is when it was finished. That has to be within the dirty-hold time, and it starts the clean-hold time.
- A vessel whose clean-hold time has run out needs only a full cleaning. Cleaning a vessel that is still clean starts its clean-hold time again.
- A vessel holds one batch at a time, and can't be cleaned with a batch in it.
- Different vessels' records need no time order between them.
- An opt-in doesn't undo an entry that's already recorded, even one that shares its time.
- Names of products and vessels are compared exactly, so "Aspirin" and "aspirin" are two products.
- Batches that entered before the opt-in, since the latest cleaning, count toward its limit.
