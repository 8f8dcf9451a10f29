# Service Territory Balancer

A page for a manager whose field engineers are unevenly loaded. Raise one engineer's pull, and their
territory grows at the neighbors' expense, while the page counts what that costs in driving and in
long-standing customer relationships. It has no server, and keeps its data in the browser.

It's written in Stet, whose pages are experimental. It has only been tried in Chromium.

    stet run        # serves it at http://127.0.0.1:8080, and needs Node 22.15 or later
    stet prove      # proves the claims
    stet test       # runs the tests, many of them in Chromium
    stet release    # writes the site to site/dist

## Using it

It opens on a made-up region. The Files menu starts an empty grid, imports and exports sites as CSV,
and downloads a backup.

- **Drag a pull,** or press **Balance** to have them all set. Two more sliders say how much distance and familiarity count.
- **Click a site** to see why it goes where it does. **Click an engineer** to see which customers would join or leave next, and at what pull.
- **Add** sites and engineers from the top bar, or by a right click on the map. Move them by dragging or with the arrow keys. On a touch screen, tap one before you drag it.
- **Pin** a key customer to their engineer in the site's form.
- **Save plan** keeps a snapshot. Under Plans, each one lists its driving hours, its workloads and every customer who would change hands, ready to print.
- **Carry out this plan** makes it today's state, which later plans are compared with.

Undo takes back changes to the region until the page is reloaded or another tab changes it.

## Open questions

The brief is silent on these, so they're decided as follows.

- *Can a site be split between engineers?* No. One engineer has to be trained on all its machines, or it's uncovered.
- *Is any drive too long, or any workload too high?* No. A site goes to a trained engineer however far away or busy they are, and an overload is shown in red.
- *How is driving counted?* Each visit is a day trip from home, with up to 6 hours on site, in a straight line at 60 km/h. There are no tours of several sites. The grid is 240 by 160 km.
- *What if a backup was edited by hand?* Its machine types are tidied as a form's are, so "lathe" becomes "Lathe" if that came first. If its region or any of its plans has a blank or repeated name, a repeated id, a site with no machines, or a site whose engineer doesn't exist, the whole file is refused with the reason.
- *What if the browser already holds such a region?* The page's first version let them in, so they're mended as they're read, with no notice. A repeated name becomes "Name (2)" and a blank one "Unnamed (1)", a missing engineer becomes nobody, and a site with no machines gets the type "Unknown", which flags it as uncovered.

## How it decides

Each trained engineer scores `pull + familiarity × years − distance × minutes`, where only today's
engineer has any years. A pin outranks any score. A tie goes to today's engineer, then to the nearer
one, and then to the one who's listed first.

- A workload is visits plus driving, as a percentage of the engineer's own yearly hours, rounded up.
- "Today" counts each site for the engineer on its record, trained or not. A site that has none, as when its engineer was removed, counts for nobody today, and is listed as coming from "Nobody" once a plan gives it to someone.
- Names of sites, engineers and machine types are compared without regard to case.

## What's proved

These hold for every region and every setting of the sliders, in any call that returns. It isn't proved
that nothing panics. The claims are in site/src/rules/, and stop at the values that the page is given to draw.

| Rule | Where |
|-|-|
| Every site has exactly one engineer or is flagged as uncovered, and never both. | division.stet |
| A site is uncovered only if every engineer lacks training on one of its machines, in whatever case that's spelled. | division.stet |
| No plan gives anybody a machine they aren't trained on. | division.stet |
| Raising only one engineer's pull never takes a site away from that engineer, and gives nobody else a site. | division.stet |
| A pinned site stays with its engineer, if they're trained for it. | division.stet |
| Any other site goes to the trained engineer with the best score, with ties broken as above. | bidding.stet |
| "Today" has each site with the engineer on its record, and with nobody only if it has none. | division.stet |
| A customer who has an engineer today is on the list of handovers exactly when the plan takes them from that engineer. No site comes into a territory without being on the list. | handovers.stet |
| Each handover is listed once. "From" is today's engineer, "to" is the plan's, the two differ, and the years are those on the site's record. | handovers.stet |
| Carrying a plan out leaves each site with its planned engineer, or with nobody if it's uncovered. A customer who stays keeps their years and pin, one who moves has neither, and nothing else changes. | handovers.stet |
| The workloads count each covered site's visit hours exactly once, for its engineer, both today and in a plan. | workload.stet |
| Driving is counted as above, to the nearest minute each way and the nearest hour for each site. | grid.stet, workload.stet |
| A load is rounded up, so it's over 100% exactly when the hours exceed the capacity. The range of loads, the number overloaded and the total driving agree with the workloads. | workload.stet |
| Balance changes nothing but pulls. Using a plan's sliders brings back its weights and its engineers' pulls, and changes nothing but sliders. | balancing.stet, plan.stet |
| Every site and engineer has a name and an id that no other of their kind has. Every site has a machine, and its engineer exists. No machine type is spelled one way in someone's training and another at a site. | region.stet, draft.stet |
| Adding or changing a site or an engineer in a form leaves the others alone, and a refused edit changes nothing. Removing one keeps the others, and ends only that engineer's relationships. | region.stet |

Two claims in app.stet cover every handler on the page: `shelf.remove`, which deletes a saved plan, and
`carried_out` are only called after a yes in a dialog. They don't say what the dialog asked, and they rest
on Stet's experimental model of pages.

## What's checked as it runs

- That Balance never raises the highest load is checked on every call: it keeps the old pulls if the new ones fail that check.
- The rules on names, ids and machines are checked whenever a region is read, imported or changed in a form. It's proved that the check refuses just the regions that break them, and that every other change keeps them.

## What's only tested

- That an accepted edit is stored as it was entered, that machine types are tidied to one spelling, and that flawed saved data is mended. Which names count as the same is left to Stet's `unicode.name_key`.
- That Balance evens things out. It's a search, and may miss the best pulls. It's tried on 100 drawn regions of 2 to 20 engineers, where a highest load of 100% is possible. It has to average 105% or less at each size, and never exceed 115%. In a wider trial by hand, the worst was 122%.
- The pulls at which border customers tip, the colored ground, a site's ranking of bids, and a handover's extra driving, each against the proved rules on random regions of up to 20 engineers and 500 sites.
- That a saved plan with 400 handovers gives every row when it's scrolled, printed or downloaded. The printing test uses the print styles at the width of an A4 sheet, and doesn't see the breaks between sheets. Stet prints at most 10,000 rows of a list.
- All else that the page shows and does: figures, lists, the map, forms, dragging, Undo, saving, two tabs at once, and files.

Speed was only tried by hand. With 20 engineers and 500 sites, Balance took a third of a second, a slider redrew
about 17 times a second, and the page loaded 20 such plans in 0.6 s. There are ten colors, so a larger team repeats them.

## The code

In site/src/, rules/ has no vars or views, and workspace.stet holds the region and its history. The
folders map/, views/, forms/, plans/ and files/ are the parts of the page.

It uses Stet's look, data_table, zoomable, undo, uploads, icons, dialog, toasts, tabs, menus,
tooltips, shortcuts and combobox. Two parts that might have fitted were left out:

- extra/panes fills its parent, while here the map's width follows the window's height, and the page scrolls on to the handovers.
- data_table's grid edits cells in place, but not lists or records, which a site's machines and spot are. A form does that.
