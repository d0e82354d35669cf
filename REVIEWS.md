# Reviews

The bugs in both reviews below have since been fixed, and the owner has settled their questions. README.md
has the rules as they now stand.

## 2027-01-09, of a903a56

I read the rules, forms and views, and drove the page in Chromium. I tried names with punctuation, the
forms by keyboard and by mouse, a double click on Remove, Undo's keys inside a form, full storage, a
stored record cut short, replacing a record and getting it back, two tabs, odd route details, the
printed receipt, and records of 1,000 tubes and of a week. In 138 runs on generated routes, the page's
CSV was the same, byte for byte, as the one that the rules give outside the browser. I found two bugs,
both in the fields that list several bags or coolers, and none in a proved rule. I didn't try another
browser, a spreadsheet, or two saves within a few milliseconds.

Below, slips are for 2 to 8 °C with 0 minutes allowed, unless they say otherwise.

### Bugs

**1. Typing a bag that's already listed adds a different bag, whose tubes then pass as delivered.**

- Input: at 08:00 Maya collects tube 1 into Bag 1 in Cooler A, and tube 2 into Bag 10 in Cooler A.
  Cooler A reads 4 at 08:00 and at 09:00. Start a delivery to Ines at Lab at 09:00. In Bags, type `1`
  and Enter, then `1` and Enter again. Save.
- Right answer: the delivery lists Bag 1 once, since `1` is Bag 1. Tube 2 is for decision, with "No
  delivery is recorded.", as it is when `1` is typed once.
- What it did: it added Bag 10 to the field, and saved "Ines received Bag 1 and Bag 10 at Lab." Tube 2,
  which never arrived, is **Intact**, and neither the receipt nor the CSV has a warning.
- Typing it once is enough where a gap's "Add a delivery" has filled in Bag 1 already, and `Bag 1` in
  full does the same. Typing `10,` and Enter in an empty field also adds a bag that wasn't typed, Bag 1.

**2. A name with a comma or a semicolon is one cooler on a slip, but two in a handover or a delivery.**

- Input: at 08:00 Maya collects tube 1 into the cooler `Depot fridge, shelf 2`, which reads 4 at 08:00
  and at 09:00. Deliver it at 09:00 by the gap's button. Add a handover at 08:30 at Depot, tick "Left
  with nobody signing", type `Depot fridge, shelf 2` in Coolers, and save.
- Right answer: tube 1 is for decision, with "Nobody had signed for it, 08:30–09:00.", as it is when the
  name has no comma. The slip and the readings accepted that name, and it was typed the same way each time.
- What it did: it saved "Nobody signed for Depot fridge and shelf 2, left at Depot." Tube 1 is
  **Intact**, with 0 unsigned minutes. The receipt does warn of two coolers that hold no tube, "Depot
  fridge" and "shelf 2".
- A delivery of `Van; rear` is split too. Rename accepts such names, as in `blue, large`, and a handover
  that's typed afterward is split. Picking the name from the field's list works.

### For the owner to decide

Each of these follows README.md, and I saw each one happen.

1. **Should a bag that was delivered still count as in its old cooler?** Bag 1 is delivered in Cooler A
   at 09:00. At 13:00 tube 2 is collected into Cooler A, and tube 3 into Cooler B. At 13:10 tube 3 is
   repacked into Bag 1, with no cooler named. Cooler A stays at 4, Cooler B reads 30 at 14:00, and both
   are delivered then. Tube 3 is Intact, with a warmest of 4 and no warning, on Cooler A's readings. With
   a new bag it's referred, with 50 unknown and unsigned minutes.
2. **A delivery that's typed too early can hide a spoiled tube.** With a delivery at 09:00 and a reading
   of 31 at 10:00, a tube that's never to be above 25 is Intact, and no gap is listed. It's also Intact if
   its cooler is left unsigned at 09:30 and delivered again at 11:00, so long as another slip fills that
   cooler at 10:00.
3. **Should an old signature cover a tube that's put in later?** Ben signs for Fridge on day 1. On day 3 a
   tube is repacked into it for an hour. The tube is Intact, and the timeline shows Ben as having it.
4. **A hot reading under a misspelled name refers no tube.** If CoolerA reads 31 between two good
   readings of Cooler A, the tube is Intact, with just the receipt's warning.
5. **Unknown time passes no limit.** A tube with 80 unknown minutes, 90 allowed and a Never above of 25 is
   Intact, however hot it got.
6. **An empty cooler's return refers its tubes.** A handover of Cooler A half an hour after its delivery
   puts that delivery in doubt.
7. **Should an exact repeat stop two coolers from becoming one?** A courier who has retyped CoolerA's
   readings under Cooler A can't rename it until each repeat is removed, and is shown one pair at a time.
8. **Two real coolers that become one by mistake can't be parted after a reload,** except entry by entry.
   Merging Cooler B into Cooler A turned two referred tubes Intact. The form does say that they'll become one.
9. **Records with the same details aren't told apart.** If another tab starts a new record with the same
   name, day and minutes between readings, a form that was open saves into it without a word.
10. **The banner for an unreadable record offers "Start your own record",** whose form doesn't say that it
    replaces that record. Afterward the page has no way to download the old text, though the browser still holds it.
11. **Large records are slow to type into.** Each new entry took about 7 seconds with 300 tubes and 1,307
    entries over a week, and about 2 seconds with 1,000 tubes and 265 entries in a day.

## 2027-01-09, of 8944eb7

The code is the same as in the review above, so its two bugs stand. I looked where it didn't, in the
release build in Chromium:

- **Saving:** coming back by Back after another tab had saved, a frozen tab, a killed browser, two saves
  close together, 200 steps of Undo and Redo, and files that were cut short, doubled or edited by hand.
- **Typing:** correcting a name in Bags, touch, pasting, odd numbers, Escape again and again, a held
  Enter, a double tap, and four time zones and languages.
- **Showing:** searching, sorting and paging Entries, pointing at the timeline, a phone held both ways,
  a PDF printed in dark mode, odd tube numbers in the CSV, and 2,000 tubes on one slip.
- **The rules:** I wrote a separate model from README.md, and compared it with the page on 150 generated
  routes, some across midnight or on day 7, and some after a removal or an Undo. All 787 tubes had the
  same minutes, coldest and warmest, verdict and kinds of reason.

I found one bug, in the same fields as before, and none in a proved rule. I didn't try another browser,
a real phone or a spreadsheet. Slips are again for 2 to 8 °C with 0 minutes allowed.

### Bug

**Erasing a bag from a delivery and pressing Enter puts it back, or puts another in its place.**

- Input: at 08:00 Maya collects tubes 1, 2 and 3 into Bag 1, Bag 2 and Bag 3, all in Cooler A, which
  reads 4 at 08:00 and at 09:00. A delivery at 09:00 lists Bag 1 and Bag 3, but Bag 3 never arrived.
  Correct it: click in Bags, press Backspace six times so that "Bag 3" is gone, press Enter, and save.
- Right answer: the delivery lists Bag 1 alone, and only tube 1 is Intact, as happens with Tab in place
  of Enter. The courier took a bag out, and neither typed nor picked another.
- What it did: it saved "Ines received Bag 1 and Bag 2 at Lab." Tube 2, which never arrived, is
  **Intact**, with no warning. If the delivery listed Bag 1 and Bag 2, erasing Bag 2 in this way brings
  it back. The field does show the added bag before saving.
- It's close to bug 1 above, but nothing is typed twice. Typing a letter in Coolers, erasing it and
  pressing Enter likewise adds Cooler A, and so delivers all that's in it.

### For the owner to decide

None of these breaks README.md, and I saw each one happen. The worst are first.

1. **Should changing First day move the entries that are already typed?** A record starts on today's
   date, March 2, and gets that day's readings at 08:00 and 09:00 and a delivery at 09:00. Then a slip
   from March 1 at 08:00 turns up, and can only be typed by changing First day. That moves the three
   entries to March 1 without a word. The tube is Intact after one hour, with no gap, though it really
   had 1,440 unknown minutes. This suits a wrong date, but not an overnight route typed in any order.
2. **Should a slip that takes a bag from one cooler to another be an unclear move?** Tube 1 goes into
   Bag 1 in Cooler A at 08:00. At 08:30 another clinic's slip puts tube 2 into its own Bag 1, in Cooler B.
   Cooler A reads 31 at 09:00, but tube 1 is Intact on Cooler B's readings, with no gap or warning. The
   same happens if the courier types `None`, as the empty field shows, or `-` for no bag on both slips.
3. **"Save and add another" brings back an earlier signer.** Type a handover that Ben signs, then one
   that's left with nobody signing, then a third. The third starts with the box unticked and Ben filled
   in, so unless the courier notices, it's saved as signed and its tube is Intact.
4. **A tube number with a hyphen can be read as a run.** `27-104` gives 78 Intact tubes, and `1,041` gives
   tubes 1 and 041. The count under the field is the only sign in the form.
5. **The example's CSV doesn't say that it's an example,** in its name or its rows, though the printed
   receipt does.
6. **Two tabs that save together lose an entry,** as README.md says. With 2 ms between the saves, a reading
   of 31 was lost and its tube was Intact. From 5 ms up both were kept. They also were in a large record,
   while one tab was still working out its change.
