# Notes

## Rules that must always hold
README.md defines the terms. Rules 1 to 8 go by the standing records.

1. A batch enters only a vessel that was cleaned and is within its clean-hold time, or one that is continuing a same-product campaign under its limit. Any other batch is listed as a deviation, judged by the records before it. That includes one that reused a vessel with no opt-in, or under one that was dated after its entry or had been replaced by then.
2. Campaign reuse happens only through the marked function.
3. The campaign count resets only on a full cleaning.
4. A vessel left dirty past its dirty-hold time is refused until an extended cleaning is recorded, even if its hold times are changed with a date after that time ran out.
5. After a deviation, no batch gets a yes until a cleaning, which must be extended if the vessel was overdue.
6. An opt-in never gets a cleaning or an exit refused, nor an entry of another product.
7. A vessel's hold times are those of its latest change, whatever its date, or else those that it was added with.
8. A change of hold times goes by its date, even if it's backdated. Recording one never alters the list of deviations, or the answer to a cleaning, entry, deviation, exit, opt-in or question that's dated before it.
9. The answer that an operator gets is the one that the ledger acts on, and a batch that the rules allow is never refused.
10. No record is lost or rewritten, even by a strike, and a struck record never counts toward a yes. An id never stops finding its record, and a refused call changes nothing.
11. A ledger can't be copied.

## Other rules
### Holds and cleanings
- A hold time includes its last instant: with a clean-hold time of 72 hours, a batch may enter exactly 72 hours after the cleaning. A change at that instant still finds the hold running.
- A cleaning has one time, which is when it was finished. A full one has to be within the dirty-hold time, and either kind starts the clean-hold time, even if the vessel was still clean.
- A vessel with no history, or whose clean-hold time has run out, needs a cleaning of either kind.
- The dirty-hold time runs afresh from each exit, even in a campaign. But if the vessel was overdue when a deviation entered, the old expiry stays.

### Times
- Records may share a time, and then count in the order that they were made. So an opt-in or a change doesn't affect an entry that's already recorded.
- Different vessels' records need no time order between them.
- `history` is in the order of the calls, which may not be that of their times.
- `:out_of_order` quotes the time of the latest work, or for a change, of the latest work or change. So work that's dated far ahead by mistake blocks its vessel until it's struck, and such a change blocks other changes.

### Campaigns and changes
- Batches that entered before an opt-in, since the latest cleaning, count toward its limit. So do deviations.
- `campaign_limit` gives the limit of the standing opt-in that was made last, whatever its date.
- A change gives both hold times, each longer, shorter or the same, and a batch in the vessel doesn't stop it. It alters only the vessel's `holds` and `condition`, and `original_holds` stay those that it was added with.

### Strikes
- Any cleaning, opt-in or change can be struck, however old. What stands after an entry, a deviation or an exit goes by position in the history, and not by date.
- Striking an exit puts its batch back in the vessel. A struck entry's or deviation's batch keeps its id and its place in `batches_of`, has `is_struck` set, and can't exit.
- After a strike, each record is judged by the standing opt-ins and changes that were made before it and aren't dated after it. So striking an old one may list batches that the right one would have allowed, until the steps for a missing record put that in.
- A full cleaning that a strike has made late still counts for time order, but cleans nothing.
- A recorded deviation keeps the refusal that it had then. One that a strike exposed has the refusal that its entry would get now, so a further strike can change that, or take it off the list.

### Refusals
- A note that's empty or only white space, including Unicode's spaces and zero-width characters, is refused first, with `:no_note`. An unknown vessel comes next, and then time order.
- A deviation is refused as an entry is for an occupied vessel, and with `:not_a_deviation` if the entry is allowed.
- A strike's own refusals, in order, are `:unknown_record`, `:cannot_strike` for a strike, `:already_struck` and `:not_latest`.
- A repeated exit gets `:already_exited`, and a struck batch's gets `:already_struck`, whatever its date.
- A vessel's name can't be used twice.
- Asking for the deviations of an unknown vessel is refused, so that it can't be read as "nothing to hold".

### Reading the ledger
- `vessel_ids`, `batches_of` and `deviations_of` list the oldest first.
- A note is kept exactly as it was given. The record of a strike or a change has no product.
- A caller that reads `history` has to check `is_struck(position)`.
- An id is saved with `id.number()`, and comes back with `VesselId.from_number` or `BatchId.from_number`.
