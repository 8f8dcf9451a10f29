# Reviews

Both bugs below have since been fixed, and so have the two points on CSV imports and the swipe on a form's small map.
The owner has decided that the other points stay as they are.

## 2027-01-08, at 4a64b90

One bug, in the forms' field for machine types. None was found in Hand over or in the proved rules.

### Bug: Enter stores a machine type that wasn't typed

**Input,** from the sample:

1. Add the site Neu at 100, 100, with 60 visit hours and the new type `CNC Lathe`. It's rightly flagged as uncovered.
2. Add the engineer Ada at 20, 20. Under "Trained on", type `Lathe` and press Enter. Save.

**The right answer.** Ada is trained on Lathe, which is what was typed, and is exactly the name of a
known type. Neu stays uncovered, since SPEC.md says that nobody is given a machine they aren't trained on.

**What it did.** Ada is saved as trained on CNC Lathe, and not on Lathe. Neu's flag goes, and its card says
"Goes to Ada". The list highlights CNC Lathe and the chip shows it, but nothing warns. Ending the word with
a comma or Tab gives Lathe, but Enter is the key that the field itself asks for when a type is new.

The same happens in these cases:

- In a site's form, `Lathe` and Enter stores CNC Lathe, so a site that six engineers could serve is flagged as uncovered.
- A new type is replaced by a known one that contains it. With Band saw known, `Saw` and Enter gives Band saw.
- With nothing typed, Enter adds a type, and this needs no change to the sample. Edit Jonas, click in "Trained on", press Enter, and Save. He's now trained on Grinder, and is given Zorn Leichtbau, which nobody can serve. For a new engineer, `Lathe, Mill,` and Enter gives Lathe, Mill and Grinder.

### For the owner to decide

Each of these was seen. They follow README.md or a ticket, or an owner could fairly want them.

- **Relieve and Balance give work to an engineer who has been handed over.** Hand Dieter's sites to Miriam, as for his leave. Relieve then puts him at 54% and says "Nobody is overloaded", or Balance gives him 6 sites and 84%. The page has no way to say that someone is away.
- **Hand over leaves some sites behind,** as README.md says. From Jonas to Dieter, 6 of 15 stay, and the card counts them but doesn't name them. They count as served even if Jonas is away.
- **Relieve can bring back an overload that Balance had ended.** With three engineers, Balance took loads of 131, 72 and 0% to 70, 62 and 72%, and Relieve put them back. The notice said "still overloaded". Its start is decided, so this is only a case of what that costs.
- **"Use this plan" sets the pull of anyone who has joined since to 0.** Save a plan, add Ada with a pull of −100, and use the plan. No notice mentions her pull. README.md had called it proved that nothing else changes.
- **A CSV import can drop history without saying so.** A column headed "Years together", as the page's own tables have it, is ignored, so a new customer's 9 years become 0. One headed "engineer" is ignored too. A row that names another engineer erased Haas Wälzlager's 19 years and pin with no question, and the notice said only "changed 1". Undo brings them back.
- **A CSV import can count a customer twice.** "Haas Wälzlager" with a doubled or a non-breaking space is added beside the known one. Also, `Lathe; Mill` in one cell, or the two on separate lines of it, is read as a single type.
- **Making room doesn't save what's waiting.** With the browser full, Hand over, delete a plan and reload, and the placements are gone. The warning does stay up until the reload.
- **Saved plans that can't be read are put out of reach by the next "Save plan".** That ends the warning, and nothing on the page can get the old text back.

### What was tried

All of it was in Chromium, on the page as `stet run` serves it.

- The ticket's cases 1 to 4, and 30 drawn regions with pins, placements and many ties. After sliders, Hand over, Relieve and Balance, the loads agreed with a separate model of README.md's rules, and so did the sites that Hand over placed.
- Double clicks, Undo's keys inside forms, odd numbers, two tabs, a full browser, a killed browser and damaged saved data.
- Clearing the grid and restoring a backup, a backup cut short, 26 odd CSV files, and exporting and importing names that look like formulas.
- 40 engineers and 2,000 sites. Balance took 12 s, importing them again 3 s, and Hand over and Relieve about 2 s each.

Touch screens, dragging and printing weren't tried.

## 2027-01-08, second review, at ee48131

This looked where the first didn't: the pointer, touch, printing and the lists. It found one bug, on the map.
The code hasn't changed since the first review, so that bug is still open too.

### Bug: clicking or dragging a site's dot takes a neighbor

**Input,** from the sample, with a mouse:

1. Add the site Neu at 112, 109, with 36 visit hours and the type Mill. Close its card. Its dot stands 4 km east of Lenz Optik's, with clear ground between them.
2. Click the middle of Lenz Optik's dot, at 108, 109.
3. Close the card, and drag from the same point to 60, 130.

**The right answer.** Lenz Optik's card opens, and then Lenz Optik moves. README.md says "Click a site to see why it
goes where it does", and that sites are moved by dragging. The pointer is on its dot, and nothing is drawn over it.

**What it did.** Neu's card opened. The drag left Lenz Optik where it was, moved Neu to 60, 130, and saved that with no
notice. Undo takes it back, until a reload. At the largest zoom, the click still picks Neu.

- **Near a home, the engineer moves.** Add a site at 211, 58, whose dot is clear of Dieter's house, and drag it to 180, 90. The site stays, and Dieter's home is saved at 180, 90, which changes his driving and his load.
- **The filter doesn't help.** Give Neu the type Press instead, and show "Laser only". A click on Lenz Optik still picks Neu, which is faded out.
- **It's common in a larger region.** With sites added to the sample at random spots, the middle of a dot belonged to another site or a home for 3 of 100 sites, 22 of 200 and 149 of 500. Some of those dots do overlap. The sample alone has no such case.

Place and Release are only on a site's card, so the click that's meant to reach them offers them for another customer.

### For the owner to decide

Each of these was seen. Touch was emulated, in a window 390 pixels wide.

- **A swipe to scroll a form can move the customer.** On a phone 664 pixels high, a site's Save is below the edge. A swipe up from the form's small map doesn't scroll, but sets the spot. Albrecht Drehteile went from 127, 118 to 120, 80, and Save stored it. The fields do show the new numbers.
- **A swipe to scroll the sliders can set a pull.** One straight up from Anke's slider scrolled the page, and also saved a pull of +54, which put her at 203%. A bare slider in Chromium does the same, but here they're what a phone scrolls through.
- **A pinch moves the picked site if the first finger lands on it.** Tap Albrecht Drehteile and spread two fingers from it. The map doesn't zoom, and the site is saved 50 km away.
- **A house hides a site at the same spot,** even its red flag. With an uncovered site at Dieter's 204, 58, the figures and the list under the map have it, but the map shows nothing.
- **The list of sites can't be narrowed to the uncovered ones.** "In this plan" offers only engineers, and searching for "Uncovered" finds nothing, though Zorn Leichtbau's row says "Uncovered".

### What was tried

All of it was in Chromium, on the page as `stet run` serves it. These went right:

- Dragging on a zoomed and panned map, off its edge, and while the borders glide. Undo and Redo after dragging a slider.
- Printing to A4 PDFs. A plan of 500 sites listed all its 351 handovers, upright, sideways, with wide margins and from a phone. Dark mode prints on white.
- SPEC.md's three rules, on the map, at every pull from −100 to 100 for one engineer in each of 8 drawn regions with pins, placements and many ties. The 38 pulls that their cards gave for joining or leaving were exact.
- A German browser. `1.200` and `1.000` are refused in a form and in a CSV file, and never read as 1.
- Savings in the handovers' CSV file, a plan's name with a slash, a double click on Place and Release, restoring a backup twice, and using an old plan after another was carried out.

No real phone, screen reader or other browser was tried.
