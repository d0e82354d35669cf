# Specimen Custody Form

A courier's delivery record that follows numbered tubes through bags, coolers and handovers. It
works out each tube's journey, finds the minutes when nobody had signed for it, adds up its time
outside its required temperature, and prints a receipt for the laboratory.

It's a web page with no server, written in Stet. Stet's pages are experimental, and this one has only
been tried in Chromium. It isn't a validated medical device.

    stet run --watch    # serves it at http://127.0.0.1:8080
    stet test           # runs the tests, most of the page's in Chromium
    stet prove          # proves the claims
    stet release        # writes the site to site/dist

## Using it

The page opens on an example. Choose **Start your own record**, and type in the paperwork in any
order: pickup slips, repackings, handovers, cooler readings and the delivery. Tubes can be given as
runs, such as `1041-1044`, times as `810`, and "Bag 7" as `7`. A name that the record already has
keeps its capitals. To change a bag's or a cooler's name in every entry at once, choose **Record,
Rename a bag or cooler**, or press Rename at the gap that asks whether its name is right. The capitals
of a place or a person can be corrected only while just one entry has that name.

Among tubes, a hyphen always means a run and a comma always separates, so `27-104` is 78 tubes and `1,041`
is two. "Save and add another" keeps the last signer, even after a handover that nobody signed.

In Bags and Coolers, Enter adds only the name that you typed, or the one that you moved to with the
arrow keys. With nothing typed, or a name that's listed already, it adds nothing. Commas and semicolons
separate names there, so a bag's or a cooler's new name can't have one, and is refused at its field. An
older record may have such a name. It can still be used and renamed, but in Bags and Coolers it must be
picked from the list, since typing it gives two names. A row that you moved to with the arrows can stay
highlighted after Backspace or a paste, and Enter then adds it.

- **Journeys** has a timeline, where tubes that traveled together share a row, and a referred row says
  why in a few words. Press a tube's number for its steps, where a reading that passed a limit has a
  button to correct it. Drag along the timeline, or press Play, to see who had what at each minute.
  Below it are the gaps in the paperwork, each with a button that starts the missing entry or opens the
  doubtful one.
- **Entries** lists what was typed, to search, correct or remove. Undo goes back 200 changes,
  until the page is reloaded or another tab saves.
- **Receipt** separates the intact tubes from those that need the laboratory's decision, with the
  reasons. Print it, with boxes to accept or reject each of those, or download it as CSV. There,
  a tube number that a spreadsheet might change, such as 007 or MAR12, has a `'` in front. The last
  four columns are Never below, Never above, Coldest and Warmest, each a plain number or empty.

The browser keeps one record. **Record, Save a copy** writes it to a file, which the folder button
opens again. If the browser's record can't be read, a banner offers to download the stored text
exactly as it is. Do that first, since the banner goes at the next change, which replaces that text.

Tabs share that record. If another tab changes the route's details, or opens another record, a form
that was already open says so before it saves anything. If First day has changed, an entry form also says
to check its day. Records are told apart by those details alone.

## The rules

**Place.** A tube can be in a bag, and a tube or a bag in a cooler. Each stays where its latest entry
put it, and moves with whatever contains it. An entry is refused if it would put a thing in two places
in one minute, give a cooler two readings in one minute, give a tube a second pickup slip, or repeat
another entry exactly.

**What each entry moves.** Anything that isn't listed here stays where it was.

| Entry | What it moves |
|-|-|
| Pickup slip | Its tubes go into its bag, or else its cooler, and its bag goes into its cooler. The outermost of these is then in the courier's hands, so a bag with no cooler is taken out of any cooler, with the tubes that were already in it. |
| Repacking | Its tubes go into the bag that it fills, or else its cooler. That bag and any others go into its cooler, or stay where they were if it names none. It signs for nothing. |
| Handover, delivery | Each thing that it names is taken out of its container, even if that container is named too. |
| Reading | Nothing. |

**Custody.** Whoever signed for the outermost container has signed for all that's in it. A pickup
slip signs for the bag and the cooler that it names. A minute is unsigned if that container was left
without a signature, if no entry accounts for it, or if it had already been delivered. A signature
lasts until the next entry that moves the thing, so a cooler that was left somewhere shows as unsigned
only if that's typed in.

**Temperature.** Only coolers have readings, so a depot's fridge is entered as a cooler. Two
neighboring readings speak for the time between them if they're no more than 60 minutes apart, which
Route details can change. The worse of the two counts, so that time is in range if both are, warm if
either is warm, and otherwise too cold. A reading with no close one after it can count against its own
minute, but never for it. All other time is unknown, including all time outside a cooler, and is never
counted as cold.

**Totals** run from the pickup to the delivery, or to the route's last entry if there's no delivery.
For a tube with no slip, they start at the first entry that moves it. Repacking never resets them.

**The allowance** is on the slip, and starts at 0, so that one warm, too cold or unknown minute refers
a tube. It's in minutes alone, however far outside the range the cooler was. A warm reading at the
delivery doesn't itself refer a tube unless it passes a limit, since the unknown minutes before it
already use up the allowance.

**A tube's readings.** A cooler's reading counts for a tube if, for some minute of its journey spent in
that cooler, the reading is one of the two close neighbors that speak for that minute, or was taken in
that minute or the next. The minute in which the journey ends isn't one of its minutes. So a reading
counts if it's taken just as the tube is delivered or taken out. No other reading counts, and repacking
never clears one that counted for an earlier minute.

**Coldest and warmest** are among the readings that count, for a tube with a slip or without. They're
marked as incomplete if any of its minutes is unknown, which in the CSV shows only under Unknown
minutes. If none counts, the tube has "No readings". Among equal readings the earliest is named, and
then the cooler that's first by name. Names are in the order of the timeline's coolers, which goes
character by character, with capitals first.

**Limits.** A slip may give a Never below, which can't be above its range's lowest, and a Never above,
which can't be below its highest. Blank means no limit, and a slip that was saved before there were
limits has none. A tube is referred if a reading that counts for it is beyond a limit, whatever its
allowance. A reading exactly at the limit is within it. Each limit that's passed gives one reason,
which names the worst reading.

Limits are checked only against readings. An unknown minute passes no limit, and just uses up the
allowance, so a tube that froze or overheated while nobody took a reading can still be intact.

Chilled, which a new slip starts as, and Room temperature set Never below to 0 and clear Never above.
Frozen sets Never above to 0 and clears Never below. "Save and add another" keeps the limits.

**An unclear move** keeps its effect on places and minutes, but refers each tube that makes it during
its journey. A tube makes its bag's move if it's in the bag afterward, as a slip's new tubes are. A
move is unclear when:

- a slip names a bag and no cooler, and that bag was in a cooler the minute before;
- a slip puts a bag into one cooler, and it was in another the minute before; or
- a handover names both a thing and a bag or cooler that held it the minute before.

It's clear after all if a handover in the same minute names the thing and nothing that held it, if a
repacking in the same minute puts the bag into the slip's cooler, or if the thing has been delivered since
it was put there. A delivery may name both.

A tube also makes an unclear move when a repacking puts it into a bag that's still in the cooler in which
it was delivered earlier. That's clear if an entry has moved the bag by name since, even in that minute,
so naming the cooler on the repacking settles it.

Bags with the same name are one bag. So if two clinics each have a Bag 1, give one of them another name.
The page can't tell them apart, and notices nothing if their slips name the same cooler, or if the first
bag is in no cooler when the second is collected.

**A delivery is in doubt** if a later entry moves, by name, a bag or cooler that the tube was delivered
in, and that refers the tube. If the delivery names the tube or its bag, and so takes that out of a
container, the container counts if it's delivered in the same minute, whether by one entry or two. One that
a repacking takes the tube out of in that minute doesn't count. Nor do later readings, or a container that's
reused, which means that a slip or a repacking puts something into it, by name, at any time after the
delivery. So filling a bag reuses its cooler only if the entry names that too. This rule has limits:

- A delivery that's typed too early goes unnoticed if only readings or reuse follow it.
- An empty cooler's return shouldn't be typed in, since it would refer the tubes that came in it.

**Intact** means that the tube has a slip and a delivery, has no unsigned minute, isn't itself moved
by an entry outside its journey, makes no unclear move, has no delivery in doubt, passes no limit, and
that its warm, too cold and unknown minutes together are within its allowance. Every other tube goes to
the laboratory, with the reasons. For an unclear move or a delivery in doubt, those say what was moved
and when.

**A container that never holds a tube** during that tube's journey may be a spare, so it changes no
verdict. But it may be a misspelling, so the receipt names it in a warning above the tubes, on screen
and in print. The CSV has that warning on every row, in its Warnings column.

**Renaming** gives a bag or a cooler its new name in every entry that names it, and changes nothing
else. Anything of another kind that shares the old name keeps it. The page says how many entries
changed, and one Undo takes them all back. The receipt is then what it would be had the new name been
typed all along.

- The name is read as in the entry forms, so `7` is Bag 7 and a blank is refused. But a change of
  capitals alone works, and exactly the same name changes nothing. A name with a comma or a semicolon is
  refused, even for a change of capitals, unless the record has it already.
- A name that's not in use changes no tube's minutes, coldest and warmest temperatures, or verdict. It
  can change which of two equal readings in one minute is named, since that goes by the coolers' names.
- If another container of that kind has the name, in any capitals, the two become one, spelled as that
  other is. The form says so before saving. An entry that listed both then lists it once.
- Two can't become one if that would put it in two places in one minute, give it two readings in one
  minute, or make one entry repeat another exactly. Then nothing is renamed and no entry is dropped,
  and the form quotes the two entries, so that the courier can correct or remove one.
- If another tab has removed the container meanwhile, the form says so and saves nothing.

**The record.** There is one, of up to seven days, on one 24-hour clock. If the clocks change, the
courier keeps to the first day's time. Bags don't go inside bags, and a signature is a typed name. The
ranges and limits for Chilled, Frozen and Room temperature are only starting values.

**First day.** When it's changed in a record that has entries, the form asks whether they keep their dates
or move with it, and saves nothing until one is chosen. Keeping is refused if an entry would fall outside
the seven days, and the form quotes that entry. Neither changes a tube's minutes or verdict, and one Undo
takes either back.

**Order.** The same entries give the same receipt, in whatever order they were typed.

## What's proved

These hold for every record. But for Names, the claims are in site/src/rules. They start at the entries as
they were saved, and stop at the receipt's figures, verdicts and reasons. So it isn't proved that a form saves
what was typed, that the page words and draws the results correctly, or that it always finishes.
Nor can a proof tell that an entry has the wrong time or name.

- **Entries.** No record contradicts itself in the ways listed under Place. A new entry or a correction
  is refused if it would, and the refusal names a real clash with an entry that's there. A correction is
  also refused if its entry has gone, so one entry never becomes two. These rules refuse nothing else,
  and a refusal changes nothing. Adding, correcting and removing leave alone every other entry, and the
  minutes allowed between readings.
- **Renaming.** Either every entry that names the container gets the new name, or nothing changes.
  Nothing else in any entry changes, none is added or dropped, and the count of changed entries is
  right. It's refused only if the container has gone, or if two would become one and two of their
  entries would really clash. A name that's not in use changes no tube's minutes, coldest and warmest
  temperatures, verdict or kinds of reason. Making two containers one can change all of those. It's
  only tested that a typed name is matched to the right container, and that the receipt is as if the
  new name had been typed all along.
- **Names.** An entry form or Rename gives a bag or a cooler a name with a comma or a semicolon only if
  it's among the names that the form was given. It's only tested that those are the record's, and that
  other names are accepted. These claims are in site/src/form.
- **First day.** Changing it changes no entry's date or time, unless moving them is chosen, and then each
  keeps its day of the route. Nothing else in an entry changes. It's refused exactly when there are entries
  and no choice, or when a kept date would be outside the seven days, and a refusal changes nothing.
  Whichever is chosen, it changes no tube's minutes, coldest and warmest temperatures, verdict or kinds
  of reason, unless the minutes allowed between readings are changed with it.
- **Moves.** Each kind of entry moves just what the table above says. A thing has one place at each
  minute, which is the one that its latest entry gave it. A tube is in its bag's cooler, and is with
  whoever has its outermost container. That changes only when an entry moves it or what it's in.
- **Signatures.** Nobody is held to have signed for a tube unless, by then, they had signed a slip or a
  handover for it or its outermost container. They may have signed for that container days before the
  tube was put in.
- **Temperature.** For a tube with a slip, a minute counts as in range exactly when its cooler has
  in-range readings close enough on both sides, with none out of range between them. Between two close
  neighboring readings, it's warm exactly when one of them is, and too cold exactly when one is and
  neither is warm. A warm or too cold reading with no close one after it still makes its own minute warm
  or too cold. All other time is unknown. Allowing fewer minutes between readings never brings a minute
  into range.
- **Journeys.** A journey starts at the slip, or else at the first entry that moves the tube. It ends at
  the next delivery of the tube or what it's in, or else at the route's last entry. Each of its minutes
  is counted once, as in range, warm, too cold or unknown, and also as unsigned if it was. The minute in
  which it ends isn't counted.
- **Coldest and warmest.** They're real readings that count for the tube, none that counts is colder or
  warmer, and ties go as the rule says. A tube has none exactly when no reading counts, and they're
  incomplete exactly when a minute is unknown. A tube with a warm minute has a warmest above its range,
  and one with a too cold minute has a coldest below it.
- **Limits.** A tube is referred for a limit exactly when a reading that counts for it is beyond that
  limit, and the reason has the slip's limit and the worst reading. So no intact tube's cooler was read
  beyond a limit during one of the tube's minutes in it, or just as the tube left.
- **Repacking.** Adding a repacking changes none of a tube's earlier minutes, whether warm, too cold,
  unknown or unsigned, and clears no reading that counted for one of them. So it can't make a tube
  intact that had gone unsigned, over its allowance or beyond a limit by then. Later minutes do change,
  as they should, and so do the readings that counted only for those.
- **Unclear moves.** A tube is referred for an unclear move exactly when the rule above says so, and the
  reason has what was moved and when. On its way, an intact tube leaves a cooler only if it or its bag
  is repacked, or is handed over without that cooler. It's in a cooler only if an entry put it or its bag
  there, and that cooler hasn't been delivered since. A repacking into a bag counts even if it names no
  cooler, and the tube is then wherever that bag was last put.
- **Deliveries in doubt.** A tube is referred for a delivery in doubt exactly when the rule above says
  so, and the reason has what was moved and when. No later entry moves an intact tube from where it was
  delivered, unless its bag or cooler is reused. That doesn't prove that the delivery's time is right.
- **Order.** The same entries give the same minutes, coldest and warmest readings, verdicts and kinds of
  reason, in whatever order they were typed. That the sentences are the same too is only tested. Of two
  entries that contradict each other, it's the one typed first that's kept.
- **The receipt.** Every tube is on it exactly once, and is among the intact exactly when it meets the
  rule above. A tube is given every reason for referral that applies to it, and no other. The containers
  to warn of are exactly those that an entry names and that no tube is in during its journey.

## What's checked as it runs

- A record that's read from a file, or from the browser's storage, is refused if it contradicts itself,
  or has a time, a temperature, a limit, a name or a repacking that the types in site/src/rules don't
  allow.
- There's no proof that the page never panics. Indexes and sums that aren't proved safe are checked.

## What's only tested

- Reading the form: times, tube numbers, temperatures, limits, the presets and the spelling of names.
  Generated entries are opened and saved again, and have to come out the same.
- That an entry lists only the bags and coolers that were typed or picked, or that its form opened with.
  Generated keys and clicks are tried in each Bags and Coolers field, and compared with a plain list.
- The renaming form, its notice that two will become one, and its Undo. Generated routes are typed into
  the entry forms with the old name and renamed, and have to give the same record and CSV as when they're
  typed with the new name.
- The timeline's rows, the scene with its warm time so far, the gaps and the CSV. Generated routes are
  acted out minute by minute by a separate model, and compared with these, with the receipt and with
  what's refused. They're also shuffled, and have to give the same CSV. Those routes are small: three
  tubes, two bags, two coolers and twelve minutes.
- What the page draws, and its sentences, including the printed receipt. Page tests read these back and
  compare them with figures worked out by hand. The CSV hasn't been opened in a spreadsheet.
- The Route details form and its question about the entries, saving, Undo, files, records that were saved
  before there were limits, the download of a record that can't be read, and two tabs at once. If two tabs
  save within a few milliseconds, the browser can lose one of the changes.

With 300 tubes and about 200 entries, a change took about 0.3 seconds in the test browser. With
300 tubes carried for a week and 1,300 entries, it took about 9 seconds. A renaming or a new first day
takes about as long as any other change.

## The code

In site/src, rules/ has the rules and their proofs, with the model in model.tests and its routes in
routes.tests. form/ turns typing into entries, text/ turns results into words, and chart/ works out
what's drawn. desk.stet and playhead.stet hold the page's state, and views/ draws it.

The page uses Stet's look, data tables, dialogs, tabs, menus, comboboxes, toasts, tooltips, shortcuts,
undo, file button and icons. It leaves out extra/tree_view, since the scene is a picture of boxes
inside boxes with nothing to fold or select, extra/zoomable, since a drag on the timeline already
picks a minute, and extra/panes, since the side panel needs no resizing. Stet has no chart, so the
timeline is drawn here. A container's new name is a plain field and not a combobox, whose list would
cover the notice that two will become one.
