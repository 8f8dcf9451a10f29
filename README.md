# Service Territory Balancer

A page for a manager whose field engineers are unevenly loaded. Raise one engineer's pull, and their
territory grows at the neighbors' expense, while the page counts what that costs in driving and in
long-standing customer relationships. It has no server, and keeps its data in the browser.

It's written in Stet, whose pages are experimental. It has only been tried in Chromium.

    stet run        # serves it at http://127.0.0.1:8080, and needs Node 22.15 or later
    stet prove      # proves the claims
    stet test       # runs the tests, many of them in Chromium
    stet release    # writes the site to site/dist

## Using it

It opens on a made-up region. The Files menu starts an empty grid, imports and exports sites as CSV,
and downloads a backup.

- **Drag a pull,** or press **Balance** to have them all set. Two more sliders say how much distance and familiarity count.
- **Click a site** to see why it goes where it does. **Click an engineer** to see which customers would join or leave next, and at what pull.
- **Add** sites and engineers from the top bar, or by a right click on the map. Move them by dragging or with the arrow keys. On a touch screen, tap one before you drag it.
- **Pin** a key customer to their engineer in the site's form.
- **Save plan** keeps a snapshot. Under Plans, each one lists its driving hours, its workloads and every customer who would change hands, ready to print.
- **Carry out this plan** makes it today's state, which later plans are compared with.

Undo takes back changes to the region until the page is reloaded or another tab changes it.

## Open questions

The brief is silent on these, so they're decided as follows.

- *Can a site be split between engineers?* No. One engineer has to be trained on all its machines, or it's uncovered.
- *Is any drive too long, or any workload too high?* No. A site goes to a trained engineer however far away or busy they are, and an overload is shown in red.
- *How is driving counted?* Each visit is a day trip from home, with up to 6 hours on site, in a straight line at 60 km/h. There are no tours of several sites. The grid is 240 by 160 km.

## How it decides

Each trained engineer scores `pull + familiarity × years − distance × minutes`, where only today's
engineer has any years. A pin outranks any score. A tie goes to today's engineer, then to the nearer
one, and then to the one who's listed first.

- A workload is visits plus driving, as a percentage of the engineer's own yearly hours, rounded up.
- "Today" counts each site for the engineer on its record, trained or not. A site that has none, as when its engineer was removed, counts for nobody today, and is listed as coming from "Nobody" once a plan gives it to someone.
- Names of sites, engineers and machine types are compared without regard to case.

## What's proved

These hold for every region and every setting of the sliders. The claims are in site/src/rules/.

| Rule | Where |
|-|-|
| Every site has exactly one engineer or is flagged as uncovered, and never both. | division.stet |
| A site is uncovered only if every engineer lacks training on one of its machines. | division.stet |
| No plan gives anybody a machine they aren't trained on. | division.stet |
| Raising only one engineer's pull never takes a site away from that engineer, and gives nobody else a site. | division.stet |
| A pinned site stays with its engineer, if they're trained for it. | division.stet |
| A customer who has an engineer today is on the list of handovers exactly when the plan takes them from that engineer. No site comes into a territory without being on the list. | handovers.stet |
| A load is over 100% exactly when the hours exceed the capacity. Counting the hours is only tested. | workload.stet |
| Balance changes nothing but pulls. | balancing.stet |

That Balance never raises the highest load is checked on every call: it keeps the old pulls if the new ones fail that check.

## What's only tested

- The scores, the order of ties, and the hours, against a small region that was worked out by hand.
- That Balance evens things out. It's a search, and may miss the best pulls.
- The pulls at which border customers tip, the colored ground, and carrying a plan out, each against the proved rules on random regions.
- All that the page shows and does: figures, lists, the map, forms, dragging, Undo, saving, two tabs at once, and files.

Printing and speed were only tried by hand. With 20 engineers and 500 sites, Balance took a third of a second, and a slider redrew
about 17 times a second. There are ten colors, so a larger team repeats them.

## The code

In site/src/, rules/ has no vars or views, and workspace.stet holds the region and its history. The
folders map/, views/, forms/, plans/ and files/ are the parts of the page.

It uses Stet's look, data_table, zoomable, undo, uploads, icons, dialog, toasts, tabs, menus,
tooltips, shortcuts and combobox. Two parts that might have fitted were left out:

- extra/panes fills its parent, while here the map's width follows the window's height, and the page scrolls on to the handovers.
- data_table's grid edits cells in place, but not lists or records, which a site's machines and spot are. A form does that.
