# Specimen Custody Form

A courier's delivery record that follows numbered tubes through bags, coolers and handovers. It
works out each tube's journey, finds the minutes when nobody had signed for it, adds up its time
outside its required temperature, and prints a receipt for the laboratory.

It's a web page with no server, written in Stet. Stet's pages are experimental, and this one has only
been tried in Chromium. It isn't a validated medical device.

    stet run --watch    # serves it at http://127.0.0.1:8080
    stet test           # runs the tests, most of the page's in Chromium
    stet prove          # proves the claims
    stet release        # writes the site to site/dist

## Using it

The page opens on an example. Choose **Start your own record**, and type in the paperwork in any
order: pickup slips, repackings, handovers, cooler readings and the delivery. Tubes can be given as
runs, such as `1041-1044`, times as `810`, and "Bag 7" as `7`.

- **Journeys** has a timeline, where tubes that traveled together share a row. Press a tube's number
  for its steps. Drag along the timeline, or press Play, to see who had what at each minute. Below it
  are the gaps in the paperwork, each with a button that starts the missing entry.
- **Entries** lists what was typed, to search, correct or remove. Undo works until the page is
  reloaded, or another tab saves.
- **Receipt** separates the intact tubes from those that need the laboratory's decision, with the
  reasons. Print it, with boxes to accept or reject each of those, or download it as CSV.

The browser keeps one record. **Record, Save a copy** writes it to a file, which the folder button
opens again.

## The rules

**Place.** A tube can be in a bag, and a tube or a bag in a cooler. Each stays where its latest entry
put it, and moves with whatever contains it. An entry is refused if it would put a thing in two places
in one minute, give a cooler two readings in one minute, give a tube a second pickup slip, or repeat
another entry.

**What each entry moves.** Anything that isn't listed here stays where it was.

| Entry | What it moves |
|-|-|
| Pickup slip | Its tubes go into its bag, or else its cooler, and its bag goes into its cooler. The outermost of these is then in the courier's hands, so a bag with no cooler is taken out of any cooler, with the tubes that were already in it. |
| Repacking | Its tubes go into the bag that it fills, or else its cooler. That bag and any others go into its cooler, or stay where they were if it names none. It signs for nothing. |
| Handover, delivery | Each thing that it names is taken out of its container, even if that container is named too. |
| Reading | Nothing. |

**Custody.** Whoever signed for the outermost container has signed for all that's in it. A pickup
slip signs for the bag and the cooler that it names. A minute is unsigned if that container was left
without a signature, if no entry accounts for it, or if it had already been delivered.

**Temperature.** Only coolers have readings, so a depot's fridge is entered as a cooler. Two
neighboring readings speak for the time between them if they're no more than 60 minutes apart, which
Route details can change. That time is in range if both are, warm if either is warm, and otherwise too
cold. A reading with no close one after it can count against its own minute, but never for it. All
other time is unknown, including all time outside a cooler, and is never counted as cold.

**Totals** run from the pickup to the delivery, or to the route's last entry if there's no delivery.
Repacking never resets them.

**Intact** means that the tube has a slip and a delivery, has no unsigned minute, isn't itself moved
by an entry outside its journey, and that its warm, too cold and unknown minutes together are within
the allowance on its slip. Every other tube goes to the laboratory.

### Choices that a laboratory should confirm

The brief doesn't settle these.

- The allowance starts at 0 minutes, so one doubtful minute refers a tube. If a slip allows more, a
  tube can be intact with some unknown minutes, which the receipt still shows.
- A slip that adds tubes to a bag has to name the bag's cooler too, and a handover should name only
  what's outermost. Otherwise the bag counts as taken out, and its time is unknown until it's repacked.
  The form says so. Guessing that it stayed in could count warm time as cold.
- The allowance is in minutes alone, however far outside the range the cooler was.
- The 60 minutes between readings, and the ranges for Chilled, Frozen and Room temperature, are only
  starting values.
- Times are read off one 24-hour clock, for up to seven days. If the clocks change, the courier has
  to keep to the first day's time. Bags don't go inside bags, and a signature is a typed name.

## What's proved

These hold for every record, for calls that return. The claims are in site/src/rules.

- No record contradicts itself in the ways listed under Place, and one that's read from a file is
  checked for that. An entry that the form has read is refused only for those reasons, and a refusal
  changes nothing.
- A thing has one place at each minute, which is the one that its latest entry gave it. A tube has its
  bag's cooler, and its outermost container's custody.
- For a tube with a slip, a minute counts as in range exactly when its cooler has in-range readings
  close enough on both sides, with none out of range between them. Between two close neighboring
  readings, it's warm exactly when one of them is. With no slip, no cooler, or neither such a pair nor
  a reading at that minute, it's unknown.
- A journey's stretches cover it with no gap or overlap, and each total is the number of such minutes.
- Adding a repacking takes away none of the warm minutes that a tube had by then.
- The order in which the entries were typed changes no minute of any journey.
- Every tube is on the receipt exactly once, and is among the intact exactly when it meets the rule
  above.

## What's only tested

- Where each kind of entry puts the things that it names. The proofs start from that, so generated
  routes are also acted out minute by minute by a separate model, and compared with the receipt.
- That a cold reading counts as too cold, and not as unknown.
- Reading the form: times, tube numbers, temperatures and the spelling of names.
- All that's drawn or written: the timeline, the scene, the gaps, the sentences, the printed receipt
  and the CSV. Page tests read these back and compare them with figures worked out by hand.
- Saving, Undo, files, and two tabs at once. If two tabs save within a few milliseconds, the browser
  can lose one of the changes.

With 300 tubes and about 200 entries, a change took about 0.3 seconds in the test browser.

## The code

In site/src, rules/ has the rules and their proofs. form/ turns typing into entries, text/ turns
results into words, and chart/ works out what's drawn. desk.stet and playhead.stet hold the page's
state, and views/ draws it.

The page uses Stet's look, data tables, dialogs, tabs, menus, comboboxes, toasts, tooltips, shortcuts,
undo, file button and icons. It leaves out extra/tree_view, since the scene is a picture of boxes
inside boxes with nothing to fold or select, extra/zoomable, since a drag on the timeline already
picks a minute, and extra/panes, since the side panel needs no resizing. Stet has no chart, so the
timeline is drawn here.
