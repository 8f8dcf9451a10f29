# Service Territory Balancer

A page for a manager whose field engineers are unevenly loaded. Raise one engineer's pull, and their
territory grows at the neighbors' expense, while the page counts what that costs in driving and in
long-standing customer relationships. It has no server, and keeps its data in the browser.

It's written in Stet, whose pages are experimental. It has only been tried in Chromium.

    stet run        # serves it at http://127.0.0.1:8080, and needs Node 22.15 or later
    stet prove      # proves the claims
    stet test       # runs the tests, many of them in Chromium
    stet release    # writes the site to site/dist

## Using it

It opens on a made-up region. The Files menu starts an empty grid, imports and exports sites as CSV,
and downloads or restores a backup. It asks before it replaces sites and engineers that you entered.

- **Drag a pull,** or press **Balance** to have them all set. Two more sliders say how much distance and familiarity count.
- **Press Relieve** to end overloads by placing a few sites, with the sliders left as they are.
- **Place** a site with any trained engineer from its card, which shows the load that each would have with it. **Release** gives it back to the sliders, and **Release all** does so for every site.
- **Hand over** an engineer's sites from their card. Choose a colleague, and it shows the load that they would have.
- **Click a site** to see why it goes where it does. **Click an engineer** to see which customers would join or leave next, and at what pull.
- **Point at, click, tap or drag** a dot, flag or house, and it's that one that's taken. Where they're drawn over each other it's the top one, even if a filter has faded it. A near miss on open ground picks too. Between close neighbors it takes the one that's drawn later, which pointing shows.
- **Add** sites and engineers from the top bar, or by a right click on the map. Move them by dragging or with the arrow keys. On a touch screen, tap one before you drag it.
- **Enter a machine type** in either form. Enter adds just what you typed, in the known spelling if only case differs, and nothing if you typed nothing. To take a suggestion, click it, or move to it by the arrow keys and press Enter.
- **Set a spot** in either form by a click or a tap on its small map. A swipe there scrolls the form.
- **Pin** a key customer to their engineer in the site's form. Pinned or not, the form warns while today's engineer lacks training for its machines, since no plan can leave the site with them. It can still be saved. If it's pinned, the site's card and the list of sites then say that the pin has no effect.
- **Choose another "Engineer today"** in a site's form, and its years go to 0 and its pin is cleared, ready for others to be entered. Choosing the engineer that the form opened with brings back the years and pin that it opened with.
- **Remove** an engineer in their form. If any site has them on record, it first asks, and says how many customers, years and pins would be lost.
- **Save plan** keeps a snapshot. Under Plans, each one lists its driving hours, its workloads and every customer who would change hands, ready to print. **Use this plan** brings back its sliders, with a pull of 0 for anyone who has joined since, and replaces the placements with those of its own that can still be made.
- **Carry out this plan** makes it today's state, which later plans are compared with. An uncovered site keeps its engineer, years and pin on record until another engineer takes it over, and stays listed as going to "Uncovered". The button is disabled when it would change nothing.

Undo takes back the last 200 changes to the region, until the page is reloaded or another tab changes it.
A drag or a held key is one change, and so is a placing, a release, Relieve or Hand over. A form isn't saved if another tab has changed its site or engineer
meanwhile, and a yes to a question about the region lapses in the same way.

The browser has room for about 50 plans of 500 sites, and the page says when something couldn't be saved.
Once there's room, the region is saved with its next change, unless another tab has changed it meanwhile.
That tab's work then stands.

## Decided questions

The brief is silent on these, and the owner has decided them as follows.

- *Can a site be split between engineers?* No. One engineer has to be trained on all its machines, or it's uncovered.
- *Is any drive too long, or any workload too high?* No. A site goes to a trained engineer however far away or busy they are, and an overload is shown in red.
- *How is driving counted?* Each visit is a day trip from home, with up to 6 hours on site, in a straight line at 60 km/h. There are no tours of several sites. The grid is 240 by 160 km.
- *What if a backup was edited by hand?* Its machine types are tidied as a form's are, so "lathe" becomes "Lathe" if that came first. If its region or any of its plans has a blank or repeated name, a repeated id, a site with no machines, a site whose engineer doesn't exist, or a placement that can't be made, the whole file is refused with the reason.
- *What if the browser already holds such a region?* The page's first version let them in, so they're mended as they're read, with no notice. A repeated name becomes "Name (2)" and a blank one "Unnamed (1)", a missing engineer becomes nobody, and a site with no machines gets the type "Unknown", which flags it as uncovered while nobody is trained on that.
- *What if saved data can't be read at all?* The page warns, and shows the sample or no plans. The next save ends the warning, and sets the text aside in the browser, where no backup includes it.
- *What does a CSV file change?* Headings may be in any case, with spaces for underscores, and other columns are ignored. The notice names those, apart from the export's own engineer_planned. A blank engineer or blank years leave what the site has, but a new engineer starts with no pin, and no years unless the file gives some. Years for a site with no engineer refuse the file. Pins aren't exported.
- *Which names in a CSV file are the same?* Those of customers, engineers or types that differ only in case, or by doubled or non-breaking spaces. One with just the same spaces comes first. A known name keeps its spacing. Two rows for one customer refuse the file. A comma, a semicolon or a line break separates machine types. Forms, backups and saved data do tell spaces apart.
- *What if a CSV file would end a customer's history?* If it gives a different engineer to customers who have years or a pin, the page asks first, and says how many customers, years and pins that ends. Cancel imports nothing. Other years for the same engineer are taken without a question.
- *May Balance overload someone to relieve a worse overload?* Yes. In a team that's short of hands it spreads the overload, so more people may end over 100%.

## How it decides

Each trained engineer scores `pull + familiarity × years − distance × minutes`, where only today's
engineer has any years. A pin or a placement outranks any score. A tie goes to today's engineer, then to the nearer
one, and then to the one who's listed first.

- A workload is visits plus driving, as a percentage of the engineer's own yearly hours, rounded up.
- "Today" counts each site for the engineer on its record, trained or not. A site that has none, as when its engineer was removed, counts for nobody today, and is listed as coming from "Nobody" once a plan gives it to someone.
- The map, and "Not trained for it" on a site's card, call an engineer by the first word of their name that doesn't end in a full stop, or by the whole name if there's none. Engineers for whom that would be the same get their whole names. Initials may repeat, and so do the ten colors.
- Beside the sliders, a long name wraps, so that the hours and the load stay in view.
- Names of sites, engineers and machine types are compared without regard to case.
- If a CSV file's name differs only by spaces from several known ones, and matches none exactly, it means the earliest in a backup's order. A new name is stored as it's first written. The file's headings may have such spaces too.
- An import's notice names a column that has no heading by its number, if there's anything in it.
- A known type that has a semicolon in it is split like any other when it's exported and imported again.

### Placements

A placed site goes to its chosen engineer whatever the sliders say, and that may be today's. It counts in all the
plan's figures and handovers, and Balance works round it. Placing, releasing, Relieve and Hand over never change a
customer's engineer today, years or pin.

- The engineer has to be trained for the site, and a site whose pin has effect can't be placed.
- A change that removes the engineer, leaves them untrained for the site or gives it a pin that has effect ends the placement, and the page says so. That includes a CSV import, and training the engineer that a site is pinned to. The placement doesn't return by itself. A backup that holds such a placement is refused with the reason.
- Otherwise placements last, even when a plan is carried out. Saved plans and backups keep them, and they never make a plan out of date. Older data opens with none, and an older version of the page drops them.
- The map, a site's card, the list of sites and the handovers mark placed sites, and the CSV files don't. An engineer's card never lists one as joining or leaving.
- On a site's card, the chosen engineer comes first, and their "Place" button becomes "Release". A pinned site's card has the loads but no buttons.
- The notice for one ended placement gives the reason. For several, it names three and counts the rest. Redo gives the notice again, and "Use this plan" says how many it had to leave out.
- A site's form can still be saved after another tab has placed or released the site, and keeps that change.
- A placement in the browser's own data that can't be made is ended as it's read, with no notice, like the other flaws there.
- Relieve, like Balance, is disabled with fewer than two engineers.

### Relieve

1. It starts with each placed site where it's placed, and each other site with today's engineer, if they're trained for it, or else where the sliders send it. That's so even after Balance.
2. A move takes one site from an overloaded engineer to a trained one who is then at 100% or less. Sites that are placed, or whose pin has effect, don't move.
3. A move costs `20 + familiarity × years + distance × extra minutes`. The years count only if the giver is today's engineer. The extra minutes are one way, and 0 if the taker is nearer. Its relief is the site's visits and driving for the giver, but at most the giver's hours over capacity.
4. It makes the move with the lowest cost per hour of relief, until there's none. Ties go to the earlier site and then the earlier engineer, in a backup's order.
5. It places each site that it moved, and holds by a placement any other that the sliders would send away from where it started.

So it never overloads someone who wasn't overloaded in step 1, and takes no site from them.

### Hand over

It takes the sites that the plan now gives an engineer, including those that a pull drew in or that are placed with
them, and places them with the chosen colleague, even if that overloads the colleague. They're ordinary placements,
and the sliders stay as they are. The load that the card shows is the one that the colleague has afterward, and no
third engineer gains or loses a site.

No colleague is chosen when a card opens. The button is disabled until one is, and while the engineer has no sites in
the plan. In a team of one, the card has neither the choice nor the button.

Two rules outrank it, as the owner has decided:

- A site stays with the engineer if the colleague isn't trained for it, or if its pin has effect. If it was placed with the engineer, it still is.
- The load that's shown leaves those sites out. The card says how many would stay and why, and so does the notice afterward. A site that stays for both reasons is counted as untrained.
- If every site has to stay, the button can still be pressed. It says that 0 were placed, and leaves nothing to undo.

The choice of colleague stays after Hand over, until the card closes, and lapses while they're out of the team.

## What's proved

These hold for every region and every setting of the sliders. The claims are in site/src/rules/.
All the rules share three gaps:

- They're about the data as it's stored. That this is what you typed or imported is only tested, and that includes each engineer's training and each site's machine types.
- They're about what's worked out. That the page shows and saves it is only tested.
- It isn't proved that a calculation always finishes without an error.

| Who gets a site | Where |
|-|-|
| Every site has exactly one engineer or is flagged as uncovered, and never both. | division.stet |
| A site is uncovered only if no engineer is trained on all its machines. Upper or lower case makes no difference. | division.stet |
| No plan gives anybody a machine they aren't trained on. | division.stet |
| Raising only one engineer's pull never takes a site away from that engineer, and gives nobody else a site. | division.stet |
| A pinned site stays with its engineer if they're trained for it, and then it can't be placed. Otherwise the pin is flagged as having no effect. | division.stet, handovers.stet, region.stet |
| A placed site is with its chosen engineer, who is trained for it. | division.stet |
| Any other site goes to the trained engineer with the best score, with ties broken as above. | bidding.stet |

| Figures and lists | Where |
|-|-|
| "Today" has each site with the engineer on its record, and with nobody only if it has none. | division.stet |
| The list of handovers has every customer whom the plan takes from their engineer, or gives to a new one, and nobody else. | handovers.stet |
| Each handover is listed once, with today's engineer, the plan's engineer and the years on the site's record. | handovers.stet |
| Each site's visit hours count exactly once, for its engineer, both today and in a plan. A site with no engineer counts for nobody. | workload.stet |
| Driving is counted as above, to the nearest minute each way and the nearest hour for each site. | grid.stet, workload.stet |
| A load is rounded up, so it's over 100% exactly when the hours exceed the capacity. The range of loads, the number overloaded and the total driving agree with the workloads. | workload.stet |
| No two engineers have the same name on the map, even ignoring case. | names.stet |

| What the buttons do | Where |
|-|-|
| **Balance** changes nothing but pulls. | balancing.stet |
| **Place** succeeds exactly when the engineer is trained for the site and no pin has effect. Place and **Release** change only that site's placement, and **Release all** ends every placement and changes nothing else. | placement.stet, region.stet |
| **Relieve** changes nothing but placements, and keeps those that were there. | relief.stet |
| Relieve overloads nobody who wasn't overloaded at its start, and takes no site from them. Nobody who was overloaded ends with more hours. Its start is today's engineers and your placements ([step 1](#relieve)), so it can bring back an overload that the sliders had ended. | relief.stet |
| Relieve leaves someone overloaded only if no trained engineer has room for any of their sites that may move. That it lets every site move unless it's placed or pinned is only tested. | relief.stet |
| **Hand over** places with the colleague all the sites that the plan gives the engineer, except those that the colleague isn't trained for or whose pin has effect. It changes nothing else, so no customer's engineer today, years or pin. | transfer.stet |
| By Hand over, no third engineer gains or loses a site, the colleague loses none, and no site becomes uncovered. | transfer.stet |
| The load that's foretold for the colleague is the one that they have after Hand over. The counts of sites that go and that stay are right. | transfer.stet |
| **Use this plan** brings back the plan's distance, familiarity and pulls, and replaces the placements with those of its own that can still be made. It changes nothing but sliders and placements. It also sets the pull of anyone who has joined since to 0, which is only tested. | plan.stet |
| Placing or releasing sites never marks a saved plan as out of date. | plan.stet |
| **Carry out this plan** makes each covered site's planned engineer today's. A customer who changes engineer starts with no years and no pin. One who stays or is uncovered keeps their engineer, years and pin. Nothing else changes, so the placements stay. | handovers.stet |
| There's "nothing to carry out" exactly when carrying the plan out would change nothing. | handovers.stet |

| Your sites and engineers | Where |
|-|-|
| Every site and engineer has a name and an id that no other of their kind has. Every site has a machine, and its engineer, if it has one, is in the team. No machine type is spelled one way in someone's training and another at a site. | region.stet, draft.stet |
| A region that passes the check on loading or importing keeps every site and engineer, and only their lists of machine types may be tidied. Saved data that fails the check is mended, which can change names, engineers today and placements, and is only tested. | region.stet |
| An accepted edit from a form is stored as it's given, apart from tidying its machine types. It changes no other site or engineer, except to end placements that could no longer be made. A refused edit changes nothing. That no good edit is refused is only tested. | region.stet |
| A CSV import finds something to ask about exactly when a customer who has years or a pin wouldn't keep their engineer. The figures in the question are only tested. | history.stet |
| Removing a site or an engineer keeps all the others. A removed engineer's placements end, and their customers are left with no engineer today, years or pin. No other site changes. | region.stet |

Four claims in app.stet say that it takes a yes in a dialog to delete a saved plan, to carry a plan out, to
remove an engineer who has customers on record, or to import a CSV file that changes the engineer of a customer who has
years or a pin. They cover every use of those four actions on the page, but don't say that the dialog asked about the
right plan, engineer or file. That a file is compared with the saved region is only tested. Nor do they cover other ways
to lose a customer's history: a site's form, a file's own years for the same engineer, Undo, Redo or replacing the whole
region. They rest on Stet's experimental model of pages.

## What's checked as it runs

- That Balance never raises the highest load is checked on every call: it keeps the old pulls if the new ones fail that check.
- The rules on names, ids, machines and placements are checked whenever a region is read, imported or changed in a form. It's proved that the check refuses just the regions that break them, and that every other change keeps them.

## What's only tested

- That a form passes on what was typed, that tidying machine types to one spelling loses none of them, and that flawed saved data is mended. Which names count as the same is left to Stet's `unicode.name_key`.
- That a form saves only machine types that it opened with, or that you typed or chose. Seven kinds of text are each ended in eight ways, in both forms.
- That a press on a dot, flag or house takes no other. It's tried on the middle of each mark in drawn crowds, by mouse and by an emulated finger, with the zoom and filters.
- Which known names a CSV file means, for five kinds of spacing, and the columns that its notice names.
- That a form resets the years and the pin for a new engineer, the types that its warning names, and the figures in the question before a removal or a CSV import.
- Which word of a name the map shows, and that only namesakes get their whole names, on drawn teams.
- Which move Relieve picks, that it places no more sites than its steps say, and the counts that it reports. They're compared with a slow model of the five steps, on drawn regions of up to 20 engineers and 500 sites.
- That the page says when a placement has ended, that a form and a CSV import keep those that can still be made, and the load that a card shows for each engineer.
- That an engineer's card passes the chosen colleague to Hand over, shows the load and the counts that come back, and saves the result as one step.
- That Balance evens things out. It's a search, and may miss the best pulls. It's tried on 100 drawn regions of 2 to 20 engineers, where a highest load of 100% is possible. It has to average 101% or less at each size, and never exceed 105%. On 200 such regions of up to six engineers, it has to overload nobody. In a trial by hand of 2,400, it left an overload in 21, all with 12 or more engineers, and the worst was 106%.
- The pulls at which border customers tip, the colored ground, a site's ranking of bids, and a handover's extra driving, each against the proved rules on random regions of up to 20 engineers and 500 sites.
- That a saved plan with 400 handovers gives every row when it's scrolled, printed or downloaded. The printing test uses the print styles at the width of an A4 sheet, and doesn't see the breaks between sheets. By hand, a PDF of 13 sheets had all its 446 handovers. Stet prints at most 10,000 rows of a list.
- That work outlasts a browser that's killed. The tests only see that it's in Stet's storage area for that, and the kill was tried by hand. Earlier versions saved in another area. Their data is moved as the page opens, if there's room to copy it, and they can't see it afterward. So download a backup before going back to one.
- That a swipe leaves a form's spot alone, with an emulated finger. No real phone or pen was tried.
- All else that the page shows and does: figures, lists, the map, forms, dragging, Undo, saving, two tabs at once, and files.

Speed was only tried by hand. With 20 engineers and 500 sites, Balance took about half a second, and Relieve a
third of a second when it had to move all 500. Handing all 500 over took a fifth. A slider redrew about 15 times a second, and the page loaded 20
such plans in 0.6 s. Importing known sites again takes time that grows with the square of their number. For 2,000, that and an Undo took about 2 s.

## The code

In site/src/, rules/ has no vars or views, and workspace.stet holds the region and its history. The
folders map/, views/, forms/, plans/ and files/ are the parts of the page.

It uses Stet's look, data_table, zoomable, undo, uploads, icons, dialog, toasts, tabs, menus,
tooltips, shortcuts and combobox. These parts might have fitted, and were left out:

- extra/panes fills its parent, while here the map's width follows the window's height, and the page scrolls on to the handovers.
- data_table's grid edits cells in place, but not lists or records, which a site's machines and spot are. A form does that.
- combobox's SearchableSelect is for more options than can be scrolled through. A team is short, so a colleague is chosen from a plain select, as a site's engineer is.
