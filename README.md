# Specimen Custody Form

This page turns a laboratory courier's paperwork into a receipt. The courier types in pickup slips,
repackings, handovers, cooler readings and deliveries, in any order. The page follows each numbered
tube through its bags and coolers, finds the minutes when nobody had signed for it, and adds up its
time outside its required temperature.

The receipt gives each tube one of two verdicts. A tube is **intact** if the paperwork shows nothing
wrong. Otherwise it's **referred**, which means that it's listed, with the reasons, for the laboratory
to accept or reject.

The page is written in Stet and has no server. It isn't a validated medical device. Stet's pages are
experimental, and this one has only been tried in Chromium.

## Running it

    stet run --watch    # serves it at http://127.0.0.1:8080
    stet test           # runs the tests, some of them in Chromium
    stet prove          # proves the claims
    stet release        # writes the site to site/dist

## A first receipt

The page opens on an example. Choose **Start your own record**, and press **Start**. Then, for each
row below, press its button, fill in the fields that it names and press **Save**.

| Button | Fields |
|-|-|
| Pickup slip | Time `800`, Tubes `1-2`, Into bag `1`, Into cooler `A`, Place `Clinic`, Collected by `Maya` |
| Reading | Time `800`, Cooler `A`, Temperature `4` |
| Reading | Time `900`, Cooler `A`, Temperature `5` |
| Handover | Time `840`, Tubes `2`, Place `Depot`, Signed for by `Ben` |
| Delivery | Time `900`, Coolers `A`, Tubes `2`, Place `Lab`, Received by `Ines` |

Now choose **Receipt**. Tube 2 is referred, since Ben took it out of the cooler at 08:40, and nothing
shows how warm it was after that. The figures are minutes, and The rules, below, explain each kind.

| Listed under | Tube | Journey | Warm | Too cold | Unknown | Unsigned | Why |
|-|-|-|-|-|-|-|-|
| For the laboratory's decision | 2 | 08:00 → 09:00 | 0 | 0 | 20 | 0 | 20 min unknown, with 0 allowed. |
| Intact | 1 | 08:00 → 09:00 | 0 | 0 | 0 | 0 | |

## The screens

- **Journeys** has a timeline, where tubes that traveled together share a row, and a referred row says
  why. Press a tube's number for its steps, where you can correct a reading that's beyond one of its slip's limits.
  Drag along the timeline, or press Play, to see who had what. Below it are the gaps in the paperwork,
  each with a button that starts the missing entry or opens the doubtful one.
- **Entries** lists what was typed, to search, correct or remove.
- **Receipt** can be printed, with boxes to accept or reject each referred tube, or downloaded as CSV.
  There, a tube number that a spreadsheet might change, such as 007 or MAR12, has a `'` in front. The
  last four columns are Never below, Never above, Coldest and Warmest, each a plain number or empty.

## The rules

### Where a tube is

Bags and coolers are **containers**. A tube can be in a bag, and a tube or a bag in a cooler, but bags
don't go inside bags. Each thing stays where its latest entry put it, and moves with whatever contains it.

| Entry | What it moves |
|-|-|
| Pickup slip | Its tubes go into its bag, or else its cooler, and its bag goes into its cooler. The courier signs for them all, so a bag with no cooler is taken out of any cooler, with the tubes that were already in it. |
| Repacking | Its tubes go into the bag that it fills, or else its cooler. That bag and any others go into its cooler, or stay where they were if it names none. It signs for nothing. |
| Handover, delivery | Each thing that it names is taken out of its container, even if that container is named too. |
| Reading | It moves nothing. |

An entry is refused for a **clash** if it would put a thing in two places in one minute, give a cooler
two readings in one minute, give a tube a second slip, or repeat another entry exactly. Of two that
clash, the one typed first is kept. Otherwise the order of typing makes no difference to the receipt.

A tube's **journey** starts at its slip, or else at the first entry that moves it. It ends at the next
delivery of the tube or what it's in, or else at the route's last entry. The minute in which it ends
isn't one of its minutes. Repacking never resets its totals, or clears a reading that already counted.

### Who has it

Whoever signed for the outermost container has signed for all that's in it. A signature is a typed name,
and lasts until the next entry that moves the thing. A minute is **unsigned** if the outermost container,
or a loose tube, was left without a signature, has no entry to account for it, or had already been
delivered.

### Its temperature

A slip gives a **range** to keep its tubes in. Only coolers have readings, so a depot's fridge is entered
as a cooler. Two successive readings are **close** if they're no more than 60 minutes apart, an interval
that Route details can change. The worse of the two speaks for the time between them, which is **in
range** if both are, **warm** if either is above the range, and otherwise **too cold**. A reading with no
close one after it can make its own minute warm or too cold, but never in range. All other time is
**unknown**, including all time outside a cooler or with no slip, and is never counted as cold.

The slip's **allowance** is how many warm, too cold and unknown minutes a tube may have in all, however
far outside the range its cooler was. It starts at 0. A warm reading at the delivery, with no close one
before it, uses none of it, since the unknown minutes before it already do.

A cooler's reading **counts** for a tube if, for some minute of its journey in that cooler, the reading
speaks for that minute, or was taken in it or the next. So one that's taken just as the tube is delivered
or taken out counts. The receipt gives the coldest and the warmest that count, even for a tube with no
slip, or else says "No readings". It marks them as incomplete if any minute is unknown, which the CSV
shows only under Unknown minutes. Among equal readings it names the earliest, and then the cooler that's
first by name, character by character with capitals first.

A slip may also give two **limits**: Never below, which can't be above its range's lowest, and Never
above, which can't be below its highest. Blank means no limit, and a slip that was saved before there were
limits has none. A reading exactly at a limit is within it. Chilled, which a new slip starts as, and Room
temperature set Never below to 0 and clear Never above. Frozen sets Never above to 0 and clears Never below.
Their ranges and limits are only starting values.

### Paperwork that can be read in two ways

A move is **unclear** in four situations. It still has its effect on places and minutes.

1. A slip names a bag and no cooler, and that bag was in a cooler the minute before.
2. A slip puts a bag into one cooler, and it was in another the minute before.
3. A handover names both a thing and a container that held it the minute before. A delivery may name both.
4. A repacking puts a tube into a bag that's still in the cooler in which it was delivered earlier.

The first three are clear after all if a handover in the same minute names the thing and nothing that held
it, if a repacking in the same minute puts the bag into the slip's cooler, or if the thing has been
delivered since it was put there. A tube makes its bag's move if it's in the bag afterward, as a slip's
new tubes are. The fourth is clear if an entry has moved the bag by name since the delivery, even in that
minute, so naming the cooler on the repacking settles it.

A delivery is **in doubt** if a later entry moves, by name, a container that the tube was delivered in.
That includes one that the delivery takes the tube or its bag out of, if it's delivered in the same minute
too, by one entry or two. It doesn't include one that a repacking takes the tube out of in that minute.
Later readings cast no doubt. Nor does a container that's **reused**, which means that a slip or a
repacking puts something into it, by name, at any time after the delivery. So filling a bag reuses its
cooler only if the entry names that too.

### The verdict

A tube is referred for each of these that's true of it, and is intact if none is.

- It has no slip, or no delivery.
- It has an unsigned minute.
- It's over its allowance.
- A reading that counts for it is beyond a limit, whatever its allowance. Each such limit gives one
  reason, which names the worst reading.
- An entry outside its journey moves the tube itself.
- It makes an unclear move during its journey, or its delivery is in doubt. These reasons say what was
  moved and when.

A container that never holds a tube during that tube's journey changes no verdict, since it may be a
spare. But it may be a misspelling, so the receipt warns of it above the tubes, on screen and in print,
and in the Warnings column of every row of the CSV.

### Typing

Among tubes, a hyphen always means a run and a comma always separates, so `27-104` is 78 tubes and `1,041`
is two. A time can be typed as `810`, and "Bag 7" as `7`. A name that the record already has keeps its
capitals, so those of a place or a person can be corrected only while just one entry has that name. "Save
and add another" keeps the slip's limits and the last signer, even after a handover that nobody signed.

In the fields Bags and Coolers, Enter adds only the name that you typed, or the row that you moved to with
the arrow keys. With nothing typed, or a name that's listed already, it adds nothing. Commas and semicolons
separate names there, so every form refuses one in a container's new name. An older record's name that has
one can still be used and renamed, but in those two fields it must be picked, since typing it gives two
names.

### Renaming

To rename a container in every entry at once, choose **Record, Rename a bag or cooler**, or press Rename
at the gap that asks whether its name is right. The page says how many entries changed, and the receipt is
as if the new name had been typed all along. Anything of another kind keeps the old name.

The name is read as in the entry forms, and a blank is refused. Exactly the same name changes nothing. A
change of capitals alone works, but not for a name that has a comma or a semicolon.

If another container of that kind has the name, in any capitals, the form says that the two will become
one, spelled as that other is. An entry that listed both then lists it once. If two entries would clash,
nothing is renamed, and the form quotes them so that you can correct or remove one.

### The record

The browser keeps one record, of up to seven days on one 24-hour clock. If the clocks change, keep to the
first day's time. **Record, Save a copy** writes it to a file, which the folder button opens again. A
record that has a clash, or an impossible time, temperature, limit, name or repacking, can't be read. If that's
the browser's own, a banner offers to download the stored text exactly as it is. Do that first, since the
next change, or starting a record, replaces that text.

When you change First day in a record that has entries, the form saves nothing until you choose whether
they keep their dates or move with it. Keeping is refused if an entry would fall outside the seven days,
and the form quotes that entry.

Undo goes back 200 changes, until the page is reloaded or another tab saves. A renaming or a Save of Route
details is one change.

Tabs share the record. If another tab changes the route's details or opens another record, a form that was
already open says so before it saves anything. If First day has changed, an entry form also says to check
its day. If another tab has removed the entry or the container that a form is about, the form says so and
saves nothing.

## Known weaknesses

Some of these can make a tube intact when it wasn't.

- The page can't tell that an entry has the wrong time or name. A hot reading under a misspelled cooler
  gives only the receipt's warning.
- Bags with the same name are one bag, so if two clinics each have a Bag 1, give one of them another name.
  The page notices nothing if their slips name the same cooler, or if the first bag is in no cooler when
  the second is collected. Typing `None` for no bag makes a bag of that name.
- A cooler that was left somewhere shows as unsigned only if that's typed in. A signature also covers a
  tube that's put into the container days later.
- Limits are checked only against readings, so a tube that froze or overheated in unknown minutes that its
  allowance covers can be intact.
- A delivery that's typed too early goes unnoticed if only readings or reuse follow it. An empty cooler's
  return shouldn't be typed in, since it would put the delivery in doubt.
- In Bags and Coolers, a row that you moved to with the arrows can stay highlighted after Backspace or a
  paste, and Enter then adds it.
- Once Undo can't reach it, two containers that became one can be parted only entry by entry.
- Records are told apart only by their route's name, first day and interval. If two tabs save within a few
  milliseconds, the browser can lose one of the changes.
- The example's CSV doesn't say that it's an example.
- Large records are slow. In the test browser, a change of any kind took about 0.3 seconds with 300 tubes
  and 200 entries, and about 9 seconds with 300 tubes carried for a week and 1,300 entries.

## What's proved

The proofs hold for every record. Apart from the one about names, they start at the entries as they were
saved, and stop at the receipt's figures, verdicts and reasons.

- **The receipt follows the rules above** for places, journeys, temperatures, the readings that count,
  unclear moves, deliveries in doubt and the verdict. Every tube is on it once, with each of its minutes
  counted once, and with every reason that applies and no other. It warns of just the right containers.
- **No signature is invented.** Whoever is held to have a tube had, by then, signed a slip or a handover
  for it or its outermost container.
- **No record has a clash.** These rules refuse an entry only for a real clash with one that's there, or
  because the entry being corrected has gone. A refusal changes nothing, and adding, correcting or removing
  an entry leaves the others and the interval alone.
- **Renaming** changes the container's name in every entry or in none, changes nothing else, and counts
  the entries correctly. It's refused only if the container has gone, or if two would become one and their
  entries would really clash.
- **A new first day** changes no entry's date or time unless moving them is chosen, and then each keeps
  its day of the route. It's refused exactly when the rule says, and then changes nothing.
- **Three things change no tube's minutes, coldest and warmest temperatures, verdict or kinds of reason:**
  the order of typing, a new first day with the same interval, and renaming to a name that's not in use.
  That renaming can change which of two equal readings is named, and making two containers one can change
  everything.
- **Names.** An entry form or Rename gives a container a name with a comma or a semicolon only if it's
  among the names that the form was given.

These harms are also proved never to happen.

- Adding a repacking never changes a tube's earlier minutes or clears a reading that counted for them, so
  it can't rescue a tube that had gone unsigned, over its allowance or beyond a limit by then.
- A shorter interval never brings a minute into range.
- A tube's warmest reading never hides a warm minute, nor its coldest a too cold one.
- No intact tube's cooler was read beyond a limit while the tube was in it, or just as it left.
- On its way, an intact tube never leaves a cooler unless it or its bag is repacked, or is handed over
  without that cooler. It's never in a cooler unless an entry put it or its bag there, and that cooler
  hasn't been delivered since. A repacking into a bag counts even if it names no cooler.
- No later entry moves an intact tube from where it was delivered, unless its bag or cooler is reused.

It isn't proved that the page always finishes or never panics. A record is checked as it's read, and so are
the indexes and sums that aren't proved safe.

## What's only tested

- **The forms** are tested to save what was typed: times, tube numbers, temperatures, presets and names,
  including that a form is given the record's names and accepts others. Generated entries are opened and
  saved again, and generated keys and clicks are tried in Bags and Coolers.
- **Rename** is tested to match a typed name to the right container, and on generated routes, to give the
  record and CSV that typing the new name all along would.
- **The timeline, the picture of each minute, the gaps and the CSV** are compared with a separate model that
  acts out generated routes minute by minute, as are the receipt and the refusals. Shuffled routes have to
  give the same CSV, word for word. Those routes have just three tubes, two bags, two coolers and twelve
  minutes. The CSV hasn't been opened in a spreadsheet.
- **What the page draws and says,** in print too, is read back and compared with answers worked out by hand.
  That includes the first receipt above.
- **The record's handling** is tested for Route details, saving, Undo, files, old and unreadable records,
  and two tabs at once.

## The code

In site/src, rules/ has the rules and their proofs, form/ turns typing into entries, text/ turns results
into words, and chart/ works out what's drawn. desk.stet and playhead.stet hold the page's state, and
views/ draws it.

A `spec fn` states a rule for the prover, and a function named `compute_x` is the code that's proved to
equal the rule `x`. One proof, in rules/mirrors.stet, covers the order of typing, a new first day and a
name that's not in use.

The model is rules/model.tests, and the tests of two tabs are in desk.tests. The tests share the steps in
browsing.tests, the CSV reader in text/csv_rows.tests, and in rules/, the entries in paperwork.tests, the
fixed routes in samples.tests and the generated ones in routes.tests.

The page uses Stet's look, data tables, dialogs, tabs, menus, comboboxes, toasts, tooltips, shortcuts,
undo, file button and icons. It leaves out extra/tree_view, since the picture of a minute has nothing to
fold or select, extra/zoomable, since a drag on the timeline already picks a minute, and extra/panes,
since the side panel needs no resizing. Stet has no chart, so the timeline is drawn here. A container's
new name is a plain field and not a combobox, whose list would cover the notice that two will become one.
