# cleanhold
A Stet package that keeps a ledger of a plant's vessels, and decides whether a batch may enter one. It tracks each vessel's last contents and when its clean-hold or dirty-hold time ends. Reusing a vessel for a same-product campaign is off until you opt in.

Add it to your project with `stet add PATH_TO_THIS_FOLDER plant/cleanhold`. It needs no grants.

```stet example=main
import plant/cleanhold { HoldTimes, Ledger }

fn main() {
  start = Clock.now()
  var ledger = Ledger.new()
  mixer = ledger.add_vessel("Mixer 1", HoldTimes { clean: 72h, dirty: 24h })
  ledger.record_cleaning(mixer, :full, start)

  batch = ledger.record_entry(mixer, "aspirin", start + 2h)
  ledger.record_exit(batch, start + 6h)

  match ledger.check_entry(mixer, "aspirin", start + 7h) {
    :yes => Console.print("Go ahead.")
    :no(reason) => Console.print("Stop: {reason}.")
  }
  // Prints: Stop: the vessel hasn't been cleaned since its last batch.
}
```

demo/main.stet goes on to a campaign and a missed cleaning. Build it with `stet build demo/main.stet -o tmp/demo`, and run `tmp/demo`.

| Call on a `Ledger` | What it does |
|-|-|
| `add_vessel(name, holds)` | Adds a vessel with its validated hold times, and returns its id. |
| `check_entry(vessel, product, at)` | Answers `:yes`, or `:no(reason)`. |
| `record_entry(vessel, product, at)` | Makes the same check, records the entry, and returns the batch's id. |
| `record_exit(batch, at)` | Records the exit, which starts the dirty-hold time. |
| `record_cleaning(vessel, kind, at)` | Records a `:full` or `:extended` cleaning. Past the dirty-hold time, only `:extended` is accepted. |
| `allow_campaign_reuse(vessel, product, limit, at)` | Opts in to campaigns (below). |
| `change_hold_times(vessel, holds, at, note)` | Gives the vessel its revalidated hold times (below). |
| `record_deviation(vessel, product, at, note)` | Records a forbidden entry that happened anyway (below), and returns the batch's id. |
| `strike_record(vessel, position, at, note)` | Strikes a wrong record (below). |
| `deviations_of(vessel)` | Lists the `batch` and `refusal` of each standing deviation, oldest first. These are the batches to hold. |
| `vessel(id)` | Returns the vessel, with its `name`, `holds`, `original_holds`, `last_product`, `batch_count`, `campaign_limit(product)`, `history` and `is_struck(position)`. Its `condition`, such as `:clean(until)` or `:dirty(until)`, has the expiry. |
| `batch(id)` | Returns a batch's `product`, `entered_at`, `exited_at` and `is_struck`. |
| `find_vessel(name)`, `vessel_ids()`, `batches_of(vessel)`, `vessel_of(batch)` | Find ids. Both lists are oldest first. |

A vessel's standing cleanings, entries, deviations and exits go in time order. Any call or question that's dated before the latest of them, apart from a strike, is refused with `:out_of_order`, which quotes that time. A change of hold times has to follow the standing changes too, and its refusal quotes the latest time of all those records. (A repeated exit gets `:already_exited`, and a struck batch's gets `:already_struck`, whatever its date.) `history` keeps its records in the order that the calls were made, each with the time it was given, so an opt-in, a change, a strike or a struck record may come before a record with an earlier time.

A call that's refused fails with a `Refusal`, which you can match on or print. vessel.stet lists them. For a hold time or a limit that comes from outside, use `HoldTime.of` or `BatchLimit.of`, which return none for a negative time or a limit under 1.

## Keeping a ledger
A `Ledger` can't be copied, and a program that tries doesn't compile. Keep it in one variable or field, and lend it: as `ledger: Ledger` to a function that asks, and as `edit ledger: Ledger` to one that records. A getter can return `read Ledger`.

The package reads no clock and saves nothing. Keep each accepted call in your own database, and after a restart, make the same calls again **in the order that you first made them**. The new ledger then gives out the same ids, which you can save with `id.number()` and get back with `VesselId.from_number` or `BatchId.from_number`. Don't sort the calls by their times or by vessel, or a saved id may find the wrong vessel or batch, and a saved strike the wrong record, with no error. An id means nothing to any other ledger.

**If a call is accepted but can't be saved, rebuild the ledger from the saved calls,** as you would after a restart, and put the new ledger in the old one's place before you make another call. A strike won't do instead, since the old ledger would still have a record that your database lacks. Drop any id that the unsaved call returned, since it will be given out again. If what the call recorded really happened, make the call again and save it before you ask about that vessel. tests/keeping.tests has an example.

## Campaigns
If your plant has validated a campaign, say so for that vessel and product. Put this line before the example's `match`.

```stet example=campaign
  ledger.allow_campaign_reuse(mixer, "aspirin", 3, start + 6h)
  // Prints: Go ahead.
```

Up to three aspirin batches can then run on one cleaning, as long as each enters within the dirty-hold time of the last one's exit. A later call replaces the limit, and a limit of 1 turns reuse off.

An entry or a question goes by one opt-in: of the standing ones for its vessel and product that are dated at or before it, the one that was made last. With none, there's no reuse. So an opt-in that's dated ahead waits for its time, and a later call with an earlier date replaces it even after that time, and even if it lowered the limit. An opt-in never makes another call or question out of order.

`campaign_limit(product)` gives the limit of the standing opt-in that was made last, whatever its date, so that limit may not be in force yet. To learn whether a batch may enter, ask `check_entry`.

**Check `campaign_limit` after each opt-in,** under the name that the product's batches use. An opt-in under a misspelled product is accepted, and leaves the real product's reuse on. **If an opt-in was wrong, strike it,** since replacing it won't list the batches that it let in.

The function is `restricted`, and has a `weakens` clause, so it shows up as an opt-out in a review of your program. To ban it, along with any opt-out that you haven't allowed by name, add this line to your program's `limits` block in package.stet:

```text example=ban
  nobody may use other opt-outs
```

## Deviations and strikes
`record_deviation` and `strike_record` are marked as the opt-in is, so the same line bans them. Each takes a note, which the history keeps in a `:deviated(report)` or a `:struck(strike)` event. A note that's empty or only white space is refused first, with `:no_note`.

**If a batch went in despite a refusal,** call `record_deviation`. It's refused as an entry is for an unknown vessel, a time out of order or an occupied vessel, and with `:not_a_deviation` if the entry is allowed. The batch is then like any other, but no entry is allowed after it until a cleaning, whatever the opt-ins. The dirty-hold time runs from its exit, unless the vessel was already overdue when it entered. Then the old expiry stays, and the cleaning has to be an extended one.

**If a record is wrong,** strike it by its position in the vessel's `history`, counting from 0. This strikes the exit in the first example, and goes before its `match`.

```stet example=strike
  ledger.strike_record(mixer, 2, start + 7h, "It was Mixer 2 that was emptied.")
  // Prints: Stop: a batch is still in the vessel.
```

The record stays in the history, and the strike is added after it, with a time that's only noted. The vessel's hold times, condition, last contents, campaign count, campaign limits and time order then go by the records that *stand*, which are those that aren't struck. If you read `history` yourself, check `is_struck(position)`.

- **A strike can't be undone.** Check the position first.
- **A replacement record has to come in time order,** like any other. To put one before a batch that still stands, follow the steps for a missing record, below.
- Any cleaning, opt-in or change of hold times can be struck, however old. An entry, a deviation or an exit can be struck only if no standing cleaning, entry, deviation, exit or change follows it in `history`, whatever the dates, so work backward. The refusals, in order, are `:unknown_vessel`, `:unknown_record`, `:cannot_strike` for a strike, `:already_struck` and `:not_latest`.
- Striking an exit puts the batch back in its vessel. A struck entry's or deviation's batch keeps its id and its place in `batches_of`, has `is_struck` set, and can't exit.
- Striking a cleaning, an opt-in or a change has the later records judged again, each by the standing opt-ins and changes that were made before it and aren't dated after it. An entry that would have been refused becomes a deviation, so **ask `deviations_of` after each strike.** A full cleaning that would have been refused still counts for time order, but cleans nothing.
- An opt-in that a struck one had replaced counts again, so striking a limit of 1 can turn reuse back on.
- A deviation that was recorded as one keeps the refusal that it had then. One that a strike exposed has the refusal that its entry would get now, so a further strike can change that, or take it off the list.

## Changing hold times
When a vessel's hold times are revalidated, call `change_hold_times` with both of them. Each may be longer, shorter or the same. The call is marked as the opt-in is, so the same line bans it. It's refused with `:no_note`, `:unknown_vessel` or `:out_of_order`, in that order, and a batch in the vessel doesn't stop it.

The history gains a `:holds_changed(change)` record, with the new `holds`, the `note` and no product. The vessel's `holds` are then the new times, and its `original_holds` are still those that it was added with. Its last contents, campaign count, opt-ins and deviations stay as they were.

- **A change that's dated ahead waits for its time, and blocks no work.** A record or a question that's dated before a change is judged, and then counts, as if it had been made before that change. One that's made after a change, at the very same time, goes by it.
- **A vessel's `holds` and `condition` are those after all its standing changes, whatever their dates.** So while a change is waiting, they may not be in force yet. After a change to 24 clean hours that's dated at hour 60, a vessel that was cleaned at hour 0 shows a clean hold that ends at hour 24, though a batch may still enter at hour 50. To learn whether a batch may enter, ask `check_entry`.
- **A change goes by its date, even if it's backdated,** and not by when you make the call. So a longer time that's dated back to when a hold was still running does extend that hold, and can spare an overdue vessel its extended cleaning.
- **A hold that's running is measured by the new time,** from the cleaning or exit that started it. So a shorter time may end it on the spot.
- **A hold that had run out by the change's date keeps its expiry.** An overdue vessel still needs its extended cleaning, and one past its clean-hold time still needs a cleaning, however long the new times are.
- **If a change is wrong, strike it.** A second change won't bring back a hold that the first one ended, or expose a batch that it let in.

## Putting in a missing record
**Never alter a time to get a record accepted.** A deviation that's moved later leaves the batches that it contaminated off the list, and an exit or a cleaning that's moved later makes its hold end too late. Take these steps if a true record gets `:out_of_order`, or shares its time with records that should have followed it. Take them for any missing opt-in too, since it could override one that was made since.

1. Work backward from the end of the vessel's `history`, and strike each record that was made since the missing one should have been. **Strike the opt-ins and the changes too,** since an opt-in that's left can clear a real deviation. Stop early if you reach a record that's dated before the missing one, **unless the missing one is an opt-in.**
2. If the missing record is a change, also strike each change that's dated after it. But **if a change with an earlier date has since replaced the missing one, leave the missing one out** and skip these steps, since it would override its replacement.
3. Make the missing record, with its true time. For a batch, that's both its entry or deviation and its exit.
4. Make everything that you struck again, **in its first order** and with its first times. The batches get new ids. If an entry is now refused, record it as a deviation, and if a deviation gets `:not_a_deviation`, record it as an entry. A full cleaning that's now refused came too late and cleaned nothing, so log it yourself.
5. Ask `deviations_of`. Don't act on the vessel's answers before this step, since they go by an unfinished history.

The same steps correct an old record that's wrong. Strike it too, and make the right one in step 3.

Here a campaign goes on after the first example's batch, and it turns out that penicillin ran in the middle of it. It goes in place of the `match`.

```stet example=missing-batch
  ledger.allow_campaign_reuse(mixer, "aspirin", 5, start + 6h)
  second = ledger.record_entry(mixer, "aspirin", start + 9h)  // Position 4
  ledger.record_exit(second, start + 10h)
  ledger.allow_campaign_reuse(mixer, "aspirin", 8, start + 10h)
  longer = HoldTimes { clean: 96h, dirty: 24h }
  ledger.change_hold_times(mixer, longer, start + 11h, "VR-17")  // Position 7

  // The penicillin ran from hour 7 to hour 8.
  for position in reverse 4..8 {
    ledger.strike_record(mixer, position, start + 12h, "To be made again after a missing batch.")
  }

  missed = ledger.record_deviation(mixer, "penicillin", start + 7h, "Found in the logbook.")
  ledger.record_exit(missed, start + 8h)
  again = ledger.record_deviation(mixer, "aspirin", start + 9h, "It followed the penicillin.")
  ledger.record_exit(again, start + 10h)
  ledger.allow_campaign_reuse(mixer, "aspirin", 8, start + 10h)
  ledger.change_hold_times(mixer, longer, start + 11h, "VR-17")

  held = ledger.deviations_of(mixer).filter_map(listed => ledger.batch(listed.batch)?.product)
  Console.print("Hold {held.join(", ")}.")
  // Prints: Hold penicillin, aspirin.
```

Here it's a change that's missing: the clean-hold time had been cut to one hour before the first example's batch entered. It goes in place of the `match`.

```stet example=missing-change
  for position in [2, 1] {
    ledger.strike_record(mixer, position, start + 7h, "To be made again after a missing change.")
  }

  ledger.change_hold_times(mixer, HoldTimes { clean: 1h, dirty: 24h }, start + 1h, "VR-16")
  again = ledger.record_deviation(mixer, "aspirin", start + 2h, "The clean hold had ended.")
  ledger.record_exit(again, start + 6h)
  Console.print("Batches to hold: {ledger.deviations_of(mixer).size}.")
  // Prints: Batches to hold: 1.
```

## Rules
- **A full cleaning** is the plant's normal validated cleaning, and an extended cleaning counts as one too. A rinse between campaign batches is neither, and must not be recorded as a cleaning.
- **An opt-in covers one product in one vessel,** and stays in force across cleanings.
- **The dirty-hold time runs during a campaign,** afresh from each batch's exit. Nothing caps a campaign's length in days, or how long a batch stays in a vessel, so a campaign can go on after a batch that stood for a year.
- **A vessel with no history needs a cleaning of either kind.** The ledger can't know how long it stood dirty before it was added. So an overdue vessel that's added again under another spelling, even with just a trailing space, gets by with a full cleaning.
- **Records may share a time,** so a cleaning may be finished at the very time of an exit. If your times are only dates, a cleaning that's sent twice, before and after that day's batch, counts as a second cleaning.

NOTES.md has the finer rules.

## Known limits
- **Not all that the rules forbid can be recorded.** A full cleaning that came too late leaves no record, and nor does a batch that was charged into an occupied vessel, so you have to log those yourself. A refused entry leaves none until you call `record_deviation`.
- **A wrong record counts until it's struck.** The package has no clock, so a cleaning, an entry or an exit that's dated far in the future can be accepted, and blocks its vessel until then. A change of hold times with such a date blocks only other changes. Correcting an old entry or exit takes the steps for a missing record, which give the later batches new ids.
- **Striking an old change or opt-in may list batches that the right one would have allowed,** since the right one can't be dated before them. The steps for a missing record put it in its place.
- **Striking back a year's work takes seconds,** and again at each restart, since each strike goes through its vessel's whole history.
- **A program should keep only one ledger.** Every ledger numbers its ids from 0, so a cleaning that's recorded with another ledger's id is credited to the wrong vessel, which then gets a yes. One ledger can serve several sites, as long as each vessel has a name of its own, such as "Cork/Mixer 1".

## What's proved
These hold for any sequence of calls on one ledger. Here a deviation counts as an entry, and "work" is a cleaning, an entry or an exit. The first three lists leave out the records that have been struck. A call is judged by the changes of hold times that were made before it and aren't dated after it.

Answers and refusals:
- `check_entry` says yes exactly when the time isn't before the vessel's latest work, and one of these is true:
  - The vessel is clean, and within its clean-hold time.
  - It's empty, within its dirty-hold time, and continuing a same-product campaign that's under its limit and has had no deviation.
- `record_entry` does what that answer says.
- The reason for a no, or for refusing any call, is true of the ledger's records, and so is the time or limit that it quotes. It never asks for a plain cleaning when only an extended one will do.
- A full cleaning is refused once the dirty-hold time has run out.
- Until a batch has left a vessel, no other enters it and no cleaning of it is recorded.
- Work or an opt-in is refused if it's dated before the vessel's latest work. An opt-in with any other date is accepted.
- A change of hold times never alters the answer to a cleaning, an entry, an exit, an opt-in or a question that's dated before it.
- An opt-in never gets a cleaning or an exit refused, nor an entry of another product.
- A deviation, a change of hold times and a strike are accepted exactly when this page says, and their notes are kept.

For each batch that isn't listed as a deviation:
- Its vessel had been cleaned.
- If it's the first batch after a cleaning, it entered within the clean-hold time that was in force at its entry. A longer time doesn't count if the hold had run out by the date of that change.
- A cleaning comes between it and any earlier batch of another product.
- If it follows a batch with no cleaning, it's within the limit of an opt-in for its own product and vessel. That opt-in still stands, wasn't dated after the entry, and hadn't been replaced by then. So a batch that reused a vessel with no standing opt-in to allow it is listed.
- If the vessel missed a dirty-hold time earlier, it had an extended cleaning before this batch. A longer time doesn't excuse that if the hold had run out by the date of that change.

Deviations, hold times and campaigns:
- `deviations_of` lists just two kinds of batch, oldest first. One was recorded as a deviation, and keeps the refusal that it had then, even if a strike has since made that untrue. The other is an entry that the rules would refuse, given the records before it, and has the true reason.
- Only a deviation or a strike changes that list, so recording a change of hold times never does.
- After a deviation, no batch gets a yes until a cleaning. That has to be an extended one if the vessel was overdue when the deviation entered.
- A vessel's `holds` are those of its latest change, whatever its date, or else its `original_holds`, which are always the times that it was added with.
- A vessel's `condition` is the one after all its changes. A hold that's still running then is measured by `holds`, from the cleaning or exit that started it. One that had run out by the date of a change keeps its expiry.
- A change of hold times leaves the last contents, the campaign count and the opt-ins as they were.
- A product's campaign limit in a vessel, for any date, is only changed by `allow_campaign_reuse`, or by a strike of one of its opt-ins there. `campaign_limit` gives the one that was set last.
- The campaign count is the number of batches since the latest cleaning. Only a cleaning or a strike lowers it, and a full cleaning that a strike has shown to be late doesn't reset it.

All the records, struck or not:
- Each accepted cleaning, entry, deviation, exit, opt-in, change or strike adds one record to one vessel's history. No record is lost or rewritten, an id keeps finding its vessel or batch, and a refused call changes nothing.
- `check_entry` goes by all the standing records, and by no struck one.
- Only `strike_record` strikes a record or takes back an exit time. It changes no `Batch` but the one whose entry or exit it strikes.
- A batch's vessel, product and entry time match its entry in the history, and it's marked as struck exactly when that entry is. Its exit time matches its standing exit, and it has none while it's in its vessel or struck.
- A name keeps finding its vessel, and can't be used again. `vessel_ids` lists every vessel, and `batches_of` each of a vessel's batches, oldest first.
- No call panics.

The claims are in cleanhold.stet, vessel.stet, limit_schedule.stet and hold_schedule.stet. rules.stet states the rules that they use, and proved.stet the harms that those prevent. lemmas.stet has steps of the proofs.

### Where the proofs stop
- They go by the times, products and hold times that you pass in, and can't tell whether those are true.
- They go by the date of a change of hold times, even if it's backdated. A shorter time says nothing about batches that were recorded before it.
- They're about one `Ledger` value. A program that starts a new ledger or repeats only some of its saved calls loses records, and an id from another ledger may find the wrong vessel or batch.
- What a call may change is proved of the Ledger's methods. The compiler checks that only the four marked functions reach a vessel's methods that set a limit, change its hold times, record a deviation or strike a record. That no other public function takes or returns a ledger, apart from `Ledger.new`, is only tested.
- They assume that Stet's standard library, including idmap, keeps its own claims, and that memory doesn't run out.

### Checked at run time
A negative hold time or a limit under 1 panics in your code, before it reaches the ledger, unless you make it with `HoldTime.of` or `BatchLimit.of`.

### Only tested
- How each of the seventeen reasons is worded.
- That the opt-in, the deviation, the change of hold times and the strike are marked: a program's limits can ban each, and a `uses` list has to name it. A program also can't read a ledger from JSON or bytes.
- That a ledger can't be copied. The compiler refuses a program that tries. The tests check that it does, and fail at any change to the public interface, which might hand out a copy.
- That repeating the accepted calls in order gives the same records and ids, including calls that an earlier version accepted.
- That a record which is dated before a change has just the effect that it would have had if it had been made first. A slow model that does put it first has to agree.
- That the steps for a missing record leave a vessel as if the record had been made on time.
- The examples on this page, which test/readme.sh runs as they're written here, and the demo.
- Speed. An optimized build has to record half a million batches within 30 s, and again with an opt-in dated ahead for each one. Measured by hand, the first takes about 0.2 s and 140 MB, and the second about 0.3 s and 190 MB. A third run, with the same limit, adds a strike that exposes half a million deviations and 100,000 strikes in small vessels, and takes about 0.3 s and 240 MB. A fourth changes the hold times before each of half a million batches, strikes the first change, and takes about 0.3 s and 460 MB. A fifth dates all those changes ahead, and takes about 0.6 s and 450 MB. Each strike goes once through its own vessel's history, and briefly copies it. In a development build, each entry gets slower as the ledger grows, which shows at tens of thousands of batches.
