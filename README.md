# cleanhold
A Stet package that keeps a ledger of a plant's vessels, and decides whether a batch may enter one. It tracks each vessel's last contents and when its clean-hold or dirty-hold time ends. Reusing a vessel for a same-product campaign is off until you opt in.

Add it to your project with `stet add PATH_TO_THIS_FOLDER plant/cleanhold`. It needs no grants.

```stet
import plant/cleanhold { HoldTimes, Ledger }

fn main() {
  start = Clock.now()
  var ledger = Ledger.new()
  mixer = ledger.add_vessel("Mixer 1", HoldTimes { clean: 72h, dirty: 24h })
  ledger.record_cleaning(mixer, :full, start)

  batch = ledger.record_entry(mixer, "aspirin", start + 2h)
  ledger.record_exit(batch, start + 6h)

  match ledger.check_entry(mixer, "aspirin", start + 7h) {
    :yes => Console.print("Go ahead.")
    :no(reason) => Console.print("Stop: {reason}.")
  }
}
```

This prints `Stop: the vessel hasn't been cleaned since its last batch.` demo/main.stet goes on to a campaign and a missed cleaning. Build it with `stet build demo/main.stet -o tmp/demo`, and run `tmp/demo`.

| Call on a `Ledger` | What it does |
|-|-|
| `add_vessel(name, holds)` | Adds a vessel with its validated hold times, and returns its id. |
| `check_entry(vessel, product, at)` | Answers `:yes`, or `:no(reason)`. |
| `record_entry(vessel, product, at)` | Makes the same check, records the entry, and returns the batch's id. |
| `record_exit(batch, at)` | Records the exit, which starts the dirty-hold time. |
| `record_cleaning(vessel, kind, at)` | Records a `:full` or `:extended` cleaning. Past the dirty-hold time, only `:extended` is accepted. |
| `allow_campaign_reuse(vessel, product, limit, at)` | Opts in to campaigns (below). |
| `vessel(id)` | Returns the vessel, with its `name`, `holds`, `last_product`, `batch_count`, `campaign_limit(product)` and `history`. Its `condition`, such as `:clean(until)` or `:dirty(until)`, has the expiry. |
| `batch(id)` | Returns a batch's `product`, `entered_at` and `exited_at`. |
| `find_vessel(name)`, `vessel_ids()`, `batches_of(vessel)`, `vessel_of(batch)` | Find ids. Both lists are oldest first. |

A vessel's cleanings, entries and exits go in time order. Any call or question that's dated before the latest of them is refused with `:out_of_order`, which quotes that time. (A repeated exit gets `:already_exited`, whatever its date.) `history` keeps its records in the order that the calls were made, each with the time it was given, so an opt-in may come before a record with an earlier time.

A call that's refused fails with a `Refusal`, which you can match on or print. vessel.stet lists them. For a hold time or a limit that comes from outside, use `HoldTime.of` or `BatchLimit.of`, which return none for a negative time or a limit under 1.

## Keeping a ledger
A `Ledger` can't be copied, and a program that tries doesn't compile. Keep it in one variable or field, and lend it: as `ledger: Ledger` to a function that asks, and as `edit ledger: Ledger` to one that records. A getter can return `read Ledger`.

The package reads no clock and saves nothing. Keep each accepted call in your own database, and after a restart, make the same calls again **in the order that you first made them**. The new ledger then gives out the same ids, which you can save with `id.number()` and get back with `VesselId.from_number` or `BatchId.from_number`. Don't sort the calls by their times or by vessel, or a saved id may find the wrong vessel or batch, with no error. An id means nothing to any other ledger.

**If a call is accepted but can't be saved, rebuild the ledger from the saved calls,** as you would after a restart, and put the new ledger in the old one's place before you make another call. There's no undo, and the old ledger has a record that your database lacks. Drop any id that the unsaved call returned, since it will be given out again. If what the call recorded really happened, make the call again and save it before you ask about that vessel. tests/keeping.tests has an example.

## Campaigns
If your plant has validated a campaign, say so for that vessel and product. With this line before the `match`, the example prints `Go ahead.`

```stet
  ledger.allow_campaign_reuse(mixer, "aspirin", 3, start + 6h)
```

Up to three aspirin batches can then run on one cleaning, as long as each enters within the dirty-hold time of the last one's exit. A later call replaces the limit, and a limit of 1 turns reuse off.

An entry or a question goes by one opt-in: of those for its vessel and product that are dated at or before it, the one that was made last. With none, there's no reuse. So an opt-in that's dated ahead waits for its time, and a later call with an earlier date replaces it for good, even if it lowered the limit. An opt-in never makes another call or question out of order.

`campaign_limit(product)` gives the limit of the opt-in that was made last, whatever its date, so that limit may not be in force yet. To learn whether a batch may enter, ask `check_entry`.

The function is `restricted`, and has a `weakens` clause, so it shows up as an opt-out in a review of your program. To ban it, along with any opt-out that you haven't allowed by name, add this line to your program's `limits` block in package.stet:

```
  nobody may use other opt-outs
```

## Rules
- **A full cleaning** is the plant's normal validated cleaning, and an extended cleaning counts as one too. A rinse between campaign batches is neither, and must not be recorded as a cleaning.
- **An opt-in covers one product in one vessel,** and stays in force across cleanings.
- **The dirty-hold time runs during a campaign,** afresh from each batch's exit. Nothing caps a campaign's length in days, or how long a batch stays in a vessel, so a campaign can go on after a batch that stood for a year.
- **A vessel with no history needs a cleaning of either kind.** The ledger can't know how long it stood dirty before it was added. So an overdue vessel that's added again under another spelling, even with just a trailing space, gets by with a full cleaning.
- **Records may share a time,** so a cleaning may be finished at the very time of an exit. If your times are only dates, a cleaning that's sent twice, before and after that day's batch, counts as a second cleaning.

NOTES.md has the finer rules.

## Known limits
- **What the rules forbid can't be recorded, even if it happened.** A refused entry, or a full cleaning that came too late, leaves no record, so you have to log the deviation yourself. Later answers ignore it: if a refused penicillin batch is charged anyway during an aspirin campaign, the next aspirin batch gets a yes.
- **A wrong record can't be corrected.** The package has no clock, so a cleaning, entry or exit that's dated far in the future can be accepted, and then blocks its vessel until that time. A wrong opt-in stays in the history too, though a later call can replace it.
- **A program should keep only one ledger.** Every ledger numbers its ids from 0, so a cleaning that's recorded with another ledger's id is credited to the wrong vessel, which then gets a yes. One ledger can serve several sites, as long as each vessel has a name of its own, such as "Cork/Mixer 1".
- **A vessel's hold times can't be revalidated.** New times need a new vessel under a new name, which starts with no history.

## What's proved
For any sequence of calls on one ledger:
- The answer is yes exactly when the time isn't before the vessel's latest cleaning, entry or exit, and the vessel is either clean and within its clean-hold time, or is empty, within its dirty-hold time and continuing a same-product campaign under its limit. `record_entry` does what the answer says.
- When the answer is no, or any call is refused, the reason is true of the ledger's records, and so is the time or limit that it quotes. It never asks for a plain cleaning when only an extended one will do.
- No batch enters a vessel that was never cleaned, and the first batch after a cleaning enters within the clean-hold time. Until a batch has left a vessel, no other enters it and no cleaning of it is recorded.
- No record is dated before a cleaning, entry or exit that its vessel already had. An opt-in with any other date is accepted.
- An opt-in never gets a cleaning or an exit refused, nor an entry of another product.
- Only `allow_campaign_reuse` sets or changes a campaign limit, for any date. `campaign_limit` gives the one that was set last.
- Two different products always have a cleaning between them. A batch that follows another with no cleaning is within the limit of an opt-in for its own product in that vessel, which wasn't dated after its entry and hadn't been replaced by then.
- The campaign count is the number of batches since the latest cleaning, and only a cleaning lowers it.
- After a missed dirty-hold time, no batch enters until an extended cleaning is recorded.
- Each accepted cleaning, entry, exit or opt-in adds one record to one vessel's history. No record is lost or rewritten, an id keeps finding its vessel or batch, and a refused call changes nothing.
- A batch's vessel, product and times match its records in the history.
- A name keeps finding its vessel, and can't be used again. `vessel_ids` lists every vessel, and `batches_of` each of a vessel's batches, oldest first.
- No call panics.

The claims are in cleanhold.stet, vessel.stet and schedule.stet. rules.stet states the rules that they use, and proved.stet the harms that those prevent.

### Where the proofs stop
- They go by the times, products and hold times that you pass in, and can't tell whether those are true.
- They're about one `Ledger` value. A program that starts a new ledger or repeats only some of its saved calls loses records, and an id from another ledger may find the wrong vessel or batch.
- What a call may change is proved of the Ledger's methods. The compiler checks that only `allow_campaign_reuse` reaches the method that sets a vessel's limit. That no other public function takes or returns a ledger, apart from `Ledger.new`, is only tested.
- They assume that Stet's standard library, including idmap, keeps its own claims, and that memory doesn't run out.

### Checked at run time
A negative hold time or a limit under 1 panics in your code, before it reaches the ledger, unless you make it with `HoldTime.of` or `BatchLimit.of`.

### Only tested
- How each of the eleven reasons is worded.
- That the opt-in is marked: a program's limits can ban it, and a `uses` list has to name it. A program also can't read a ledger from JSON or bytes.
- That a ledger can't be copied. The compiler refuses a program that tries. The tests check that it does, and fail at any change to the public interface, which might hand out a copy.
- That repeating the accepted calls in order gives the same records and ids, including calls that an earlier version accepted.
- The examples on this page, which test/readme.sh runs as they're written here, and the demo.
- Speed. An optimized build has to record half a million batches within 30 s, and again with an opt-in dated ahead for each one. Measured by hand, the first takes about 0.2 s and 140 MB, and the second about 0.3 s and 190 MB. In a development build, each entry gets slower as the ledger grows, which shows at tens of thousands of batches.
