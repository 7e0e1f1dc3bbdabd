# cleanhold
A Stet package for batch-record software in pharmaceutical and food plants. It keeps a ledger of each vessel's cleanings and batches. Before an operator charges a batch, it says whether the vessel may take it, and if not, why not.

## The plant's rules
Each vessel has two validated *hold times*. Its *clean-hold time* is how long it stays usable after a cleaning. Its *dirty-hold time* is how long it may stand dirty after a batch leaves, and past that it's *overdue*.

- A batch may enter an empty vessel that has been cleaned and is within its clean-hold time.
- A *full* cleaning is the plant's normal one. An overdue vessel takes no batch until it has had an *extended* cleaning, which counts as a full one too.
- A *campaign* is a run of batches of one product with no cleaning between them. It's allowed only if you *opt in*, with a limit on the number of batches, and only while the vessel isn't overdue. Only a cleaning resets the count.

## Recording batches
Add the package with `stet add PATH_TO_THIS_FOLDER plant/cleanhold`. It needs no grants.

```stet example=main
import plant/cleanhold { HoldTimes, Ledger }

fn main() {
  start = Clock.now()
  var ledger = Ledger.new()
  mixer = ledger.add_vessel("Mixer 1", HoldTimes { clean: 72h, dirty: 24h })
  ledger.record_cleaning(mixer, :full, start)

  batch = ledger.record_entry(mixer, "aspirin", start + 2h)
  ledger.record_exit(batch, start + 6h)

  match ledger.check_entry(mixer, "aspirin", start + 7h) {
    :yes => Console.print("Go ahead.")
    :no(reason) => Console.print("Stop: {reason}.")
  }
  // Prints: Stop: the vessel hasn't been cleaned since its last batch.
}
```

`record_entry` makes the same check as `check_entry`. A call that's refused fails with a `Refusal`, which you can match on or print, and vessel/refusals.stet lists them. Each accepted cleaning, entry or exit adds a *record* to its vessel's `history`.

`ledger.vessel(id)` gives that history, the vessel's `last_product`, its hold times as `holds`, and its `condition`, such as `:clean(until)` or `:dirty(until)`. `ledger.batch(id)` gives a batch's product and times, and `find_vessel`, `vessel_ids`, `batches_of` and `vessel_of` find ids. demo/main.stet is a longer example.

## The four marked calls
These calls can let a batch past the plain rules, so they're marked as `restricted`, and show up in a review of your program. Each adds a record, and all but the opt-in take a note that says why.

**`allow_campaign_reuse` opts in,** for one product in one vessel, and lasts across cleanings. A later opt-in replaces the limit, and a limit of 1 turns reuse off. This one allows three batches on each cleaning, and goes before the example's `match`.

```stet example=campaign
  ledger.allow_campaign_reuse(mixer, "aspirin", 3, start + 6h)
  // Prints: Go ahead.
```

**`change_hold_times` records a *change*** to a vessel's hold times. A hold that's running at the change's date is measured again from its start, so a shorter time may end it on the spot. A hold that had run out stays so.

**`record_deviation` records a *deviation*,** which is a batch that went in although the rules refuse it. No batch then gets a yes until a cleaning, which has to be extended if the vessel was overdue. `deviations_of` lists these batches, for the plant to hold.

**`strike_record` *strikes* a wrong record,** by its position in the history, counting from 0. The record stays there, but the ledger goes only by those that *stand*, which are the ones that aren't struck. An entry, a deviation or an exit can be struck only if nothing but opt-ins stands after it, so work backward. This strikes the example's exit, and goes before its `match`.

```stet example=strike
  ledger.strike_record(mixer, 2, start + 7h, "It was Mixer 2 that was emptied.")
  // Prints: Stop: a batch is still in the vessel.
```

A strike can't be undone. It has the later records judged again, and an entry that would have been refused becomes a deviation, so **ask `deviations_of` after each strike.**

To ban all four calls, and any other opt-out that you haven't allowed by name, add this line to the `limits` block in your package.stet.

```text example=ban
  nobody may use other opt-outs
```

## Time order
The package has no clock, so you give each call its time. A cleaning, an entry, a deviation or an exit is called *work*.

- A call that's dated before the vessel's latest work is refused with `:out_of_order`, even by `check_entry`. A change can't be dated before another change either. A strike may have any time.
- An opt-in or a change may be dated ahead. It then waits for its date, and holds back no work.
- An entry goes by the opt-in that was made last, of those that aren't dated after it. So a later call with an earlier date replaces even a lower limit that was waiting.

## Keeping a ledger
A `Ledger` can't be copied, so keep it in one place and lend it. **Keep only one,** since every ledger numbers its ids from 0, and another's id would credit a cleaning to the wrong vessel.

The package saves nothing. Save each accepted call in your own database, and after a restart, make the calls again **in the order that you first made them.** In any other order, a saved id or strike may find the wrong thing, with no error.

**If a call is accepted but can't be saved, rebuild the ledger from the saved calls** before you make another, and drop any id that it returned. A strike won't do instead. If what it recorded really happened, make the call again and save it before you ask about that vessel. tests/keeping.tests has an example.

## Guarding against an unsafe yes
- **Only `check_entry` says whether a batch may enter.** A vessel's `condition`, `holds` and `campaign_limit` show changes and opt-ins that are still waiting.
- **Don't record a rinse as a cleaning, or a cleaning twice.** If your times are only dates, one that's sent again after that day's batch counts as a second cleaning.
- **Names are compared exactly.** An opt-in under a misspelled product leaves the real one's reuse on, so check `campaign_limit` after each. An overdue vessel that's added again under another spelling gets by with a full cleaning.
- **Strike a wrong opt-in or change,** since replacing it won't list the batches that it let in. The one that it had replaced then counts again, so striking a limit of 1 can turn reuse back on.
- **A change goes by its date, even if it's backdated.** So a longer time can spare an overdue vessel its extended cleaning.
- **Nothing caps a campaign's length in days,** or how long a batch stays in its vessel.
- **Some things can't be recorded,** so log them yourself. They are a full cleaning that came too late, and a batch that was charged into an occupied vessel.

## Putting in a missing record
**Never alter a time to get a record accepted.** A deviation that's moved later leaves the batches that it contaminated off the list, and an exit or a cleaning that's moved later makes its hold end too late. Take these steps if a true record gets `:out_of_order`, or shares its time with records that should have followed it. Take them for any missing opt-in too, since it could override one that was made since.

1. Work backward from the end of the vessel's `history`, and strike each standing record that was made since the missing one should have been. **Strike the opt-ins and the changes too,** since an opt-in that's left can clear a real deviation. Stop early if you reach a record that's dated before the missing one, **unless the missing one is an opt-in.**
2. If the missing record is a change, also strike each standing change that's dated after it.
3. Make the missing record, with its true time. For a batch, that's both its entry or deviation and its exit.
4. Make everything that you struck again, **in its first order** and with its first times. The batches get new ids. Record an entry that's now refused as a deviation, and a deviation that gets `:not_a_deviation` as an entry. A full cleaning that's now refused came too late.
5. Ask `deviations_of`. Don't act on the vessel's answers before this step.

The steps have one limit. **Leave out a missing change if one with an earlier date has since replaced it,** since it would go in last and override its replacement.

To correct an old record, strike it too, and make the right one in step 3.

Here it turns out that penicillin ran in the middle of a campaign. This goes in place of the first example's `match`.

```stet example=missing-batch
  ledger.allow_campaign_reuse(mixer, "aspirin", 5, start + 6h)
  second = ledger.record_entry(mixer, "aspirin", start + 9h)  // Position 4
  ledger.record_exit(second, start + 10h)
  ledger.allow_campaign_reuse(mixer, "aspirin", 8, start + 10h)
  longer = HoldTimes { clean: 96h, dirty: 24h }
  ledger.change_hold_times(mixer, longer, start + 11h, "VR-17")  // Position 7

  // The penicillin ran from hour 7 to hour 8.
  for position in reverse 4..8 {
    ledger.strike_record(mixer, position, start + 12h, "To be made again after a missing batch.")
  }

  missed = ledger.record_deviation(mixer, "penicillin", start + 7h, "Found in the logbook.")
  ledger.record_exit(missed, start + 8h)
  again = ledger.record_deviation(mixer, "aspirin", start + 9h, "It followed the penicillin.")
  ledger.record_exit(again, start + 10h)
  ledger.allow_campaign_reuse(mixer, "aspirin", 8, start + 10h)
  ledger.change_hold_times(mixer, longer, start + 11h, "VR-17")

  held = ledger.deviations_of(mixer).filter_map(listed => ledger.batch(listed.batch)?.product)
  Console.print("Hold {held.join(", ")}.")
  // Prints: Hold penicillin, aspirin.
```

So does this, where the clean-hold time had been cut to one hour before the batch entered.

```stet example=missing-change
  for position in [2, 1] {
    ledger.strike_record(mixer, position, start + 7h, "To be made again after a missing change.")
  }

  ledger.change_hold_times(mixer, HoldTimes { clean: 1h, dirty: 24h }, start + 1h, "VR-16")
  again = ledger.record_deviation(mixer, "aspirin", start + 2h, "The clean hold had ended.")
  ledger.record_exit(again, start + 6h)
  Console.print("Batches to hold: {ledger.deviations_of(mixer).size}.")
  // Prints: Batches to hold: 1.
```

## What's proved
These hold for any sequence of calls on one ledger. All but the last go by the standing records.

- `check_entry` says yes exactly when the rules on this page allow the batch, and `record_entry` does what it says. The other calls are accepted exactly when this page and NOTES.md say, and the reason for each refusal is true.
- A batch that isn't listed as a deviation entered a vessel that had been cleaned, with a cleaning between it and any other product. It was either within the clean-hold time, or within the limit of an opt-in that was in force. If the vessel had been overdue, it had an extended cleaning first.
- Until a batch has left its vessel, no other enters, and no cleaning is recorded.
- `deviations_of` lists just the recorded deviations and the entries that the rules would refuse. After one, no batch gets a yes until a cleaning.
- An opt-in never gets a cleaning, an exit or another product's entry refused. A change never alters the list of deviations, or the answer to any work, opt-in or check that's dated before it.
- A vessel's condition, hold times, last contents, campaign count and limits match its records, and each batch matches its entry and exit. Only the marked calls change a limit or a hold time, list a deviation or strike a record.
- No record is lost or rewritten, an id or a name keeps finding what it did, a refused call changes nothing, and no call panics.

The proofs go by the times and products that you pass in, and can't tell whether those are true. They assume that Stet's standard library keeps its claims, and that memory doesn't run out. rules.stet states the rules, and proved.stet the harms that they prevent.

A negative hold time or a limit under 1 is checked at run time. It panics in your code, unless you make it with `HoldTime.of` or `BatchLimit.of`, which return none instead.

## What's only tested
- Each refusal is worded as it should be, and the examples on this page print what they say.
- A program can't copy a ledger, read one from JSON or bytes, change one except by its methods, or get around the ban.
- Making the saved calls again gives the same records and ids, even if an earlier version accepted them.
- Work that's dated before a waiting change counts as if it had been recorded first.
- The steps for a missing record leave a vessel as if it had been made on time. That isn't tested for a change that was dated ahead.
- An optimized build records half a million batches in under 30 s, and usually in under one. A development build slows down at tens of thousands. Each strike goes through its vessel's whole history, so striking back a year's work takes seconds, and again at each restart.

NOTES.md has the finer rules.
