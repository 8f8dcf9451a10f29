# Reviews

## 2027-01-08, at 4a64b90

One bug, in the forms' field for machine types. None was found in Hand over or in the proved rules.

### Bug: Enter stores a machine type that wasn't typed

**Input,** from the sample:

1. Add the site Neu at 100, 100, with 60 visit hours and the new type `CNC Lathe`. It's rightly flagged as uncovered.
2. Add the engineer Ada at 20, 20. Under "Trained on", type `Lathe` and press Enter. Save.

**The right answer.** Ada is trained on Lathe, which is what was typed, and is exactly the name of a
known type. Neu stays uncovered, since SPEC.md says that nobody is given a machine they aren't trained on.

**What it did.** Ada is saved as trained on CNC Lathe, and not on Lathe. Neu's flag goes, and its card says
"Goes to Ada". The list highlights CNC Lathe and the chip shows it, but nothing warns. Ending the word with
a comma or Tab gives Lathe, but Enter is the key that the field itself asks for when a type is new.

The same happens in these cases:

- In a site's form, `Lathe` and Enter stores CNC Lathe, so a site that six engineers could serve is flagged as uncovered.
- A new type is replaced by a known one that contains it. With Band saw known, `Saw` and Enter gives Band saw.
- With nothing typed, Enter adds a type, and this needs no change to the sample. Edit Jonas, click in "Trained on", press Enter, and Save. He's now trained on Grinder, and is given Zorn Leichtbau, which nobody can serve. For a new engineer, `Lathe, Mill,` and Enter gives Lathe, Mill and Grinder.

### For the owner to decide

Each of these was seen. They follow README.md or a ticket, or an owner could fairly want them.

- **Relieve and Balance give work to an engineer who has been handed over.** Hand Dieter's sites to Miriam, as for his leave. Relieve then puts him at 54% and says "Nobody is overloaded", or Balance gives him 6 sites and 84%. The page has no way to say that someone is away.
- **Hand over leaves some sites behind,** as README.md says. From Jonas to Dieter, 6 of 15 stay, and the card counts them but doesn't name them. They count as served even if Jonas is away.
- **Relieve can bring back an overload that Balance had ended.** With three engineers, Balance took loads of 131, 72 and 0% to 70, 62 and 72%, and Relieve put them back. The notice said "still overloaded". Its start is decided, so this is only a case of what that costs.
- **"Use this plan" sets the pull of anyone who has joined since to 0.** Save a plan, add Ada with a pull of −100, and use the plan. No notice mentions her pull. README.md had called it proved that nothing else changes.
- **A CSV import can drop history without saying so.** A column headed "Years together", as the page's own tables have it, is ignored, so a new customer's 9 years become 0. One headed "engineer" is ignored too. A row that names another engineer erased Haas Wälzlager's 19 years and pin with no question, and the notice said only "changed 1". Undo brings them back.
- **A CSV import can count a customer twice.** "Haas Wälzlager" with a doubled or a non-breaking space is added beside the known one. Also, `Lathe; Mill` in one cell, or the two on separate lines of it, is read as a single type.
- **Making room doesn't save what's waiting.** With the browser full, Hand over, delete a plan and reload, and the placements are gone. The warning does stay up until the reload.
- **Saved plans that can't be read are put out of reach by the next "Save plan".** That ends the warning, and nothing on the page can get the old text back.

### What was tried

All of it was in Chromium, on the page as `stet run` serves it.

- The ticket's cases 1 to 4, and 30 drawn regions with pins, placements and many ties. After sliders, Hand over, Relieve and Balance, the loads agreed with a separate model of README.md's rules, and so did the sites that Hand over placed.
- Double clicks, Undo's keys inside forms, odd numbers, two tabs, a full browser, a killed browser and damaged saved data.
- Clearing the grid and restoring a backup, a backup cut short, 26 odd CSV files, and exporting and importing names that look like formulas.
- 40 engineers and 2,000 sites. Balance took 12 s, importing them again 3 s, and Hand over and Relieve about 2 s each.

Touch screens, dragging and printing weren't tried.
