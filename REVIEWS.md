# Reviews

## 2027-01-09, of a903a56

I read the rules, forms and views, and drove the page in Chromium. I tried names with punctuation, the
forms by keyboard and by mouse, a double click on Remove, Undo's keys inside a form, full storage, a
stored record cut short, replacing a record and getting it back, two tabs, odd route details, the
printed receipt, and records of 1,000 tubes and of a week. In 138 runs on generated routes, the page's
CSV was the same, byte for byte, as the one that the rules give outside the browser. I found two bugs,
both in the fields that list several bags or coolers, and none in a proved rule. I didn't try another
browser, a spreadsheet, or two saves within a few milliseconds.

Below, slips are for 2 to 8 °C with 0 minutes allowed, unless they say otherwise.

### Bugs

**1. Typing a bag that's already listed adds a different bag, whose tubes then pass as delivered.**

- Input: at 08:00 Maya collects tube 1 into Bag 1 in Cooler A, and tube 2 into Bag 10 in Cooler A.
  Cooler A reads 4 at 08:00 and at 09:00. Start a delivery to Ines at Lab at 09:00. In Bags, type `1`
  and Enter, then `1` and Enter again. Save.
- Right answer: the delivery lists Bag 1 once, since `1` is Bag 1. Tube 2 is for decision, with "No
  delivery is recorded.", as it is when `1` is typed once.
- What it did: it added Bag 10 to the field, and saved "Ines received Bag 1 and Bag 10 at Lab." Tube 2,
  which never arrived, is **Intact**, and neither the receipt nor the CSV has a warning.
- Typing it once is enough where a gap's "Add a delivery" has filled in Bag 1 already, and `Bag 1` in
  full does the same. Typing `10,` and Enter in an empty field also adds a bag that wasn't typed, Bag 1.

**2. A name with a comma or a semicolon is one cooler on a slip, but two in a handover or a delivery.**

- Input: at 08:00 Maya collects tube 1 into the cooler `Depot fridge, shelf 2`, which reads 4 at 08:00
  and at 09:00. Deliver it at 09:00 by the gap's button. Add a handover at 08:30 at Depot, tick "Left
  with nobody signing", type `Depot fridge, shelf 2` in Coolers, and save.
- Right answer: tube 1 is for decision, with "Nobody had signed for it, 08:30–09:00.", as it is when the
  name has no comma. The slip and the readings accepted that name, and it was typed the same way each time.
- What it did: it saved "Nobody signed for Depot fridge and shelf 2, left at Depot." Tube 1 is
  **Intact**, with 0 unsigned minutes. The receipt does warn of two coolers that hold no tube, "Depot
  fridge" and "shelf 2".
- A delivery of `Van; rear` is split too. Rename accepts such names, as in `blue, large`, and a handover
  that's typed afterward is split. Picking the name from the field's list works.

### For the owner to decide

Each of these follows README.md, and I saw each one happen.

1. **Should a bag that was delivered still count as in its old cooler?** Bag 1 is delivered in Cooler A
   at 09:00. At 13:00 tube 2 is collected into Cooler A, and tube 3 into Cooler B. At 13:10 tube 3 is
   repacked into Bag 1, with no cooler named. Cooler A stays at 4, Cooler B reads 30 at 14:00, and both
   are delivered then. Tube 3 is Intact, with a warmest of 4 and no warning, on Cooler A's readings. With
   a new bag it's referred, with 50 unknown and unsigned minutes.
2. **A delivery that's typed too early can hide a spoiled tube.** With a delivery at 09:00 and a reading
   of 31 at 10:00, a tube that's never to be above 25 is Intact, and no gap is listed. It's also Intact if
   its cooler is left unsigned at 09:30 and delivered again at 11:00, so long as another slip fills that
   cooler at 10:00.
3. **Should an old signature cover a tube that's put in later?** Ben signs for Fridge on day 1. On day 3 a
   tube is repacked into it for an hour. The tube is Intact, and the timeline shows Ben as having it.
4. **A hot reading under a misspelled name refers no tube.** If CoolerA reads 31 between two good
   readings of Cooler A, the tube is Intact, with just the receipt's warning.
5. **Unknown time passes no limit.** A tube with 80 unknown minutes, 90 allowed and a Never above of 25 is
   Intact, however hot it got.
6. **An empty cooler's return refers its tubes.** A handover of Cooler A half an hour after its delivery
   puts that delivery in doubt.
7. **Should an exact repeat stop two coolers from becoming one?** A courier who has retyped CoolerA's
   readings under Cooler A can't rename it until each repeat is removed, and is shown one pair at a time.
8. **Two real coolers that become one by mistake can't be parted after a reload,** except entry by entry.
   Merging Cooler B into Cooler A turned two referred tubes Intact. The form does say that they'll become one.
9. **Records with the same details aren't told apart.** If another tab starts a new record with the same
   name, day and minutes between readings, a form that was open saves into it without a word.
10. **The banner for an unreadable record offers "Start your own record",** whose form doesn't say that it
    replaces that record. Afterward the page has no way to download the old text, though the browser still holds it.
11. **Large records are slow to type into.** Each new entry took about 7 seconds with 300 tubes and 1,307
    entries over a week, and about 2 seconds with 1,000 tubes and 265 entries in a day.
