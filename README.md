# Service Territory Balancer

This page is for a manager whose field engineers are unevenly loaded. You raise one engineer's pull,
and their territory grows at the neighbors' expense, while the page counts what that costs in driving
and in long-standing customer relationships. It has no server, and keeps its data in the browser.

It's written in Stet, whose pages are experimental. To start it, run the first of these commands.

    stet run        # serves it at http://127.0.0.1:8080, and needs Node 22.15 or later
    stet prove      # proves the claims
    stet test       # runs the tests, many of them in Chromium
    stet release    # writes the site to site/dist

## An example

The page opens on a made-up region with 6 engineers and 59 sites. If you've changed it, choose
**Start with the sample** from the Files menu.

1. Look at the loads beside the map. They are 76, 126, 63, 111, 77 and 72%, so Jonas Weber and Emre
   Yılmaz are overloaded.
2. Click **Anke Brandt** above her slider. Her card says that more pull draws in Lang Fördertechnik
   at +4. Press **at +4**, and that site goes from Jonas to her. She is now at 91%, and he is at 109%.
3. Press **Balance** to have all the pulls set for you. The loads become 91, 93, 81, 94, 77 and 98%,
   so nobody is overloaded. The figures above the map give the cost, which is 21 more hours of driving
   a year, and 4 customers with 20 years at stake.
4. Press **Save plan**, name it Spring, and press **Save**.
5. Open the **Plans** tab. Spring shows 1,339 hours of driving, each engineer's workload, and these
   customers who would change hands.

| Customer | From | To | Years together | Visits | Extra driving |
|-|-|-|-|-|-|
| Lang Fördertechnik | Jonas Weber | Anke Brandt | 12 | 192 h | −22 h |
| Zeller Uhrwerke | Jonas Weber | Miriam Vogt | 4 | 132 h | +8 h |
| Nagel Walzen | Emre Yılmaz | Dieter Hofmann | 3 | 192 h | +32 h |
| Heller Beschläge | Jonas Weber | Miriam Vogt | 1 | 72 h | +3 h |

The plan also flags Zorn Leichtbau as uncovered, since nobody is trained on all three of its machines.
No customer's record changes until you press **Carry out this plan**, under the map.

If you'd rather not lose Lang's 12 years, you can [pin or place](#pins-and-placements) it with Jonas
before you balance, or try [Relieve](#relieve) in place of Balance.

## What is proved, and what is only tested

### Proved

These claims hold for every region and every setting of the sliders, and their files are in
site/src/rules/. They're about the data as it's stored, and about what's worked out from it. It's only
tested that this data is what you typed or imported, training and machine types included, and that the
page shows and saves the results. It isn't proved that a calculation always finishes without an error.

| What is proved | Where |
|-|-|
| Every site has exactly one engineer or is flagged as uncovered, and never both. It's uncovered only if nobody is trained on all its machines, in upper or lower case. | division.stet |
| No plan gives anybody a machine they aren't trained on. | division.stet |
| Raising only one engineer's pull never takes a site away from that engineer, and gives nobody else a site. | division.stet |
| A pinned site stays with its engineer if they're trained for it, and otherwise its pin is flagged. A placed site is with its chosen engineer. Every other site goes to the [best score](#who-gets-a-site), with ties broken as described. | division.stet, reassignments.stet, bidding.stet |
| Today's engineers, driving and loads are [counted as described](#workloads), and a site's visit hours count exactly once if it has an engineer. The range of loads, the number overloaded and the total driving agree with the workloads. | division.stet, grid.stet, workload.stet |
| The list of customers who would change hands has everyone whom the plan takes from their engineer or gives to a new one, and nobody else. Each is listed once, with the right engineers and years. | reassignments.stet |
| No two engineers have the same name on the map, even ignoring case. | names.stet |
| Balance changes nothing but pulls. | balancing.stet |
| While Balance tries one engineer's pulls, it compares them with only each site's best rival. That picks the same winner as comparing everyone, even in a tie. The rest of its search is only tested. | pull_search.stet |
| Place succeeds exactly when the engineer is trained for the site and no pin has effect. Place and Release change only that site's placement, and Release all ends every placement and changes nothing else. | placement.stet, region.stet |
| Relieve changes nothing but placements, and keeps those that were there. It overloads nobody who wasn't overloaded in [its first step](#relieve), and takes no site from them. Nobody who was overloaded ends with more hours, and they stay overloaded only if no trained engineer has room for any of their sites that may move. | relief.stet |
| Hand over places exactly [the sites described](#hand-over), and changes nothing else. No third engineer gains or loses a site, the colleague loses none, and none becomes uncovered. The load that's foretold, and the counts of sites that go and stay, are right. | hand_over.stet |
| Use this plan brings back the plan's sliders, and those of its placements that can still be made, and changes nothing but sliders and placements. Placing or releasing never marks a saved plan as out of date. | plan.stet |
| Carrying out a plan changes the customers' records [as described](#plans), and nothing else. There's nothing to carry out exactly when that would change nothing. | reassignments.stet |
| No region has a blank or repeated name, a repeated id, a site with no machines or an engineer today who isn't in the team. No type is spelled one way in someone's training and another at a site. A region that passes the check on loading or importing keeps every site and engineer, and only their lists of types may be tidied. | region.stet, draft.stet |
| An accepted edit is stored as it's given, apart from tidying its types. It changes no other site or engineer, except to end placements that could no longer be made. A refused edit changes nothing. | region.stet |
| Removing a site or an engineer keeps all the others. Only a removed engineer's own customers and placements change, [as described](#forms). | region.stet |
| A CSV import finds something to ask about exactly when a customer who has years or a pin wouldn't keep their engineer. | history.stet |

Four more claims, in site/src/app.stet, rest on Stet's experimental model of pages. They say that it
always takes a yes to delete a saved plan, to carry a plan out, to remove an engineer who has customers
on record, or to import a CSV file that changes the engineer of a customer with years or a pin. They
don't say that the dialog asked about the right plan, engineer or file. Nor do they cover the other ways
to lose years or a pin, which are a site's form, a file's own years for the same engineer, Undo, Redo
and replacing the whole region.

### Checked as it runs

- That Balance never raises the highest load is checked on every call. It keeps the old pulls if the new ones fail.
- The rules on names, ids, machines and placements are checked whenever a region is read, imported or changed in a form. It's proved that the check refuses just the regions that break them, and that every other change keeps them.

### Only tested

Everything else is only tested, including the example above. These are the main parts.

- Balance is a search, and may miss the best pulls. On 100 drawn regions of 2 to 20 engineers, where a highest load of 100% is possible, it has to average 101% or less at each size and never exceed 105%. On 200 such regions of up to six engineers, it has to overload nobody. On the sample and three drawn regions, it has to set exactly the recorded pulls.
- test/balance_work.sh limits the work that Balance does on drawn regions of up to 40 engineers and 2,000 sites. That's a count, and doesn't see how fast a browser runs it.
- Which sites Relieve lets move, which moves it picks, what it places and the counts that it reports are compared with a slow model of its steps. The pulls at which customers tip, the colored ground, a site's ranking and the extra driving are compared with the proved rules. Both use drawn regions of up to 20 engineers and 500 sites.
- Tests check that a form saves what was typed or chosen, resets years and pins, and gives the right warnings. They also check that no good edit is refused, that tidying loses no type, and that flawed saved data is mended. Which names are the same is left to Stet's `unicode.name_key`.
- Tests check which known names a CSV file means, that it's compared with the saved region, and which placements it keeps.
- Tests read back the figures in the cards, questions and notices, the names on the map, and the pull of 0 for someone who joined after a plan was saved.
- Presses are tried on the middle of each mark in drawn crowds, by mouse and by an emulated finger, with the zoom and filters.
- A plan with 400 customers who change hands has to give every row when it's scrolled, printed or downloaded. The printing test doesn't see the breaks between sheets.

Some things were only tried by hand. In 2,400 drawn regions, Balance left an overload in 21, all with 12
or more engineers, and the worst was 106%. A PDF of 13 sheets had all its 446 rows, and work outlasted a
browser that was killed. With 20 engineers and 500 sites, Balance took 0.2 s, Relieve and Hand over each
took half a second or less, a slider redrew about 15 times a second, and 20 such plans loaded in 0.6 s.
slow/first_balance.mjs times Balance in Chromium against an earlier revision. It takes some minutes, so
`stet test` doesn't run it.

## The rules

### Sites and engineers

Sites and homes stand on a grid of 240 by 160 km. Each site and engineer has a name and an id that no
other of their kind has. Each site has at least one machine type, and may have a record of its engineer
today, who is in the team, their years together and a pin. Names and types are compared without regard
to case, and a type keeps its known spelling. Spaces within a name do count, except in a CSV file.

### Who gets a site

A site is never split. It goes to one engineer who's trained on all its machines, however far away or
busy they are, or else it's uncovered. Each of those engineers scores

    pull + familiarity × years − distance × minutes

Sliders set the pulls and the weights of familiarity and distance, and only today's engineer has any
years. The best score wins. A tie goes to today's engineer, then to the nearer one, and then to the one
who's listed first.

### Workloads

Each visit is a day trip from home, with up to 6 hours on site, in a straight line at 60 km/h. Driving
is rounded to the nearest minute each way, and to the nearest hour for each site. A load is visits plus
driving, as a percentage of the engineer's own yearly hours. It's rounded up, so it's over 100%, and
shown in red, exactly when they have too many hours.

"Today" counts each site for the engineer on its record, trained or not. A site that has none counts for
nobody, and is listed as coming from "Nobody" once a plan gives it to someone.

### Pins and placements

A pin or a placement outranks any score. A pin is set in a site's form, and keeps the site with today's
engineer if they're trained for it. Otherwise the site's card and the list of sites say that the pin has
no effect.

A placement is part of the plan, so making or ending one never changes a customer's record.

- A site's card shows the load that each trained engineer would have with it, and **Place** gives it to one of them, who may be today's. That engineer then comes first, and their button becomes **Release**. **Release all** gives every site back to the sliders.
- A site whose pin has effect can't be placed, so its card has the loads but no buttons.
- A placed site counts in all the plan's figures and lists. The map, its card and the lists mark it, and an engineer's card never has it as joining or leaving.
- A placement lasts until it's released, even when the plan is carried out. But any change that removes its engineer, leaves them untrained for it or gives it a pin that has effect ends it, and it doesn't return by itself. Training the engineer that it's pinned to is such a change.
- A notice gives the reason for one ended placement. For several, it names three and counts the rest. Redo gives the notice again.

### Balance

Balance sets the pulls to even out the loads, and works round pins and placements. In a team that's short
of hands, it may overload someone to ease a worse overload, so more people may end over 100%. Both it and
Relieve are disabled with fewer than two engineers.

### Relieve

Relieve ends overloads by placing a few sites, and leaves the sliders alone.

1. It starts with each placed site where it's placed, and each other site with today's engineer, if they're trained for it, or else where the sliders send it.
2. A move takes one site from an overloaded engineer to a trained one who is then at 100% or less. Sites that are placed, or whose pin has effect, don't move.
3. A move costs `20 + familiarity × years + distance × extra minutes`. The years count only if the giver is today's engineer. The extra minutes are one way, and 0 if the taker is nearer. Its relief is the site's visits and driving for the giver, but at most the giver's hours over capacity.
4. It makes the move with the lowest cost per hour of relief, until there's none. Ties go to the earlier site and then the earlier engineer, in a backup's order.
5. It places each site that it moved, and holds by a placement any other that the sliders would send away from where it started.

### Hand over

Hand over, on an engineer's card, places the sites that the plan now gives them with a colleague, even if
that overloads the colleague. That includes sites that a pull drew in or that were placed with the
engineer. The placements are ordinary ones, and the sliders stay as they are.

- A site stays, with any placement that it has, if the colleague isn't trained for it or its pin has effect. The card and the notice say how many stay and why, and a site with both reasons counts as untrained.
- Once you choose a colleague, the card shows the load that they would have afterward. Nobody is chosen when a card opens. The choice lasts until it closes, and lapses while the colleague is out of the team.
- The button is disabled until a colleague is chosen, and while the engineer has no sites in the plan. If every site has to stay, it says that 0 were placed, and leaves nothing to undo. A team of one has neither the choice nor the button.

### Plans

- **Save plan** keeps a snapshot of the region with its sliders and placements, ready to print from the Plans tab.
- **Use this plan** brings back its sliders, with a pull of 0 for anyone who has joined since. It replaces the placements with those of its own that can still be made, and says how many it left out.
- **Carry out this plan** makes each covered site's planned engineer today's, which later plans are compared with. A customer who changes engineer starts with no years and no pin. Any other keeps their record, so an uncovered one stays listed as going to "Uncovered" until someone takes it over. The button is disabled when it would change nothing.

### The map

- A click on a site shows why it goes where it does. A click on an engineer shows which customers would join or leave next, and at what pull.
- Pointing at, clicking, tapping or dragging a dot, flag or house takes that one. Where they overlap it takes the top one, even if a filter has faded it.
- A near miss on open ground counts too. Between close neighbors it takes the one that's drawn later, which pointing shows.
- Sites and homes are moved by dragging or with the arrow keys. On a touch screen, you tap one before you drag it.
- The map, and "Not trained for it" on a site's card, call an engineer by the first word of their name that doesn't end in a full stop. They use the whole name if there's no such word, or if two engineers would be called the same. Initials and the ten colors may repeat. Beside the sliders, a long name wraps, so that the hours and the load stay in view.

### Forms

- Sites and engineers are added from the top bar, or by a right click on the map.
- Enter adds just the machine type that you typed, and nothing if you typed nothing. To take a suggestion, click it, or move to it by the arrow keys and press Enter.
- A click or a tap on the small map sets the spot, and a swipe there scrolls the form.
- Choosing another "Engineer today" sets the years to 0 and clears the pin. Choosing the one that the form opened with brings back its years and pin.
- A site's form warns while today's engineer lacks training for its machines, pinned or not, but it can still be saved.
- Removing an engineer leaves their customers with no engineer today, years or pin. If there are any, the form first asks, and says how many customers, years and pins would be lost.

### CSV files

The Files menu exports the sites, and a saved plan exports its customers who would change hands. Neither
file has pins or placements. An import adds sites, and updates those whose names are known.

- A file needs the columns customer, east, north, machines and visit_hours, and may have engineer_today and years. Headings may be in any case, with any spaces for underscores.
- Other columns are ignored, and the notice names them, apart from the export's own engineer_planned. One with no heading is named by its number, if there's anything in it.
- Names of customers, engineers and types match even if they differ by doubled or non-breaking spaces. A known name with just the same spaces comes first, and then the earliest in a backup's order. A known name keeps its spacing, and a new one is stored as it's first written.
- A comma, a semicolon or a line break separates machine types, even within a known type's name.
- A blank engineer or blank years leave what the site has. A new engineer starts with no pin, and with no years unless the file gives some.
- One bad row refuses the whole file. So do two rows for one customer, an unknown engineer, and years for a site that has no engineer.
- If a file gives a different engineer to customers who have years or a pin, the page asks first, and says how many customers, years and pins that ends. Cancel imports nothing. Other years for the same engineer are taken without a question.

### Backups and saved data

- A backup holds the region and the saved plans, with their placements. The page asks before a backup, the sample or an empty grid replaces sites and engineers that you entered.
- A backup's machine types are tidied, so "lathe" becomes "Lathe" if that came first. It's refused whole, with the reason, if its region or any of its plans breaks a [rule for sites and engineers](#sites-and-engineers) or has a placement that can't be made.
- Such flaws in the browser's own data are mended as it's read, with no notice. A repeated name becomes "Name (2)", a blank one becomes "Unnamed (1)", and a missing engineer becomes nobody. A site with no machines gets the type "Unknown", and a placement that can't be made is ended.
- If saved data can't be read at all, the page warns, and shows the sample or no plans. The next save ends the warning, and sets the text aside in the browser.
- The browser has room for about 50 plans of 500 sites, and the page says when something couldn't be saved. Once there's room, the region is saved with its next change, unless another tab has changed it meanwhile, in which case that tab's work stands.
- Data from earlier versions of the page still opens, and is moved to safer storage if there's room to copy it. An earlier version may not see it there, or may drop its placements, so download a backup before you go back to one.

### Undo and other tabs

Undo takes back the last 200 changes to the region, until the page is reloaded or another tab changes it.
A drag or a held key is one change, and so is a placing, a release, Relieve or Hand over.

A yes to a question lapses if another tab has changed the region meanwhile. A form isn't saved if another
tab has changed its site or engineer, unless that was just a pull or a placement, which the form keeps.

## Known limits

- The page can't be told that an engineer is away. After Hand over, Balance and Relieve may give them work again, and the sites that had to stay, which the card doesn't name, still count as served.
- Relieve starts from today's engineers, so it can bring back an overload that Balance or the sliders had ended.
- No notice says that Use this plan has reset a newcomer's pull.
- A house hides a site at the same spot, even its red flag.
- The list of sites can't be narrowed to the uncovered ones.
- On a touch screen, a pinch moves the picked site if the first finger lands on it, and a swipe that starts on a slider can set a pull.
- Making room in a full browser doesn't itself save what's waiting, so a reload then loses that.
- Nothing on the page can get back unreadable data that a save has set aside, and no backup includes it.
- The page does nothing else while Balance runs, which took 1.4 to 1.9 s on average with 40 engineers and 2,000 sites. Importing those sites again took 3 s, which grows with the square of their number. At most 10,000 rows of a list are printed.
- The page has only been tried in Chromium, with no real phone, pen or screen reader.

## The code

In site/src/, rules/ has no vars or views, and workspace.stet holds the region and its Undo. The folders
map/, views/, forms/, plans/ and files/ are the parts of the page. The code calls a customer who would
change hands a *reassignment*, and keeps *hand over* for the button. The tests share their helpers in
pages.tests, rules/fixtures.tests, map/pointer.tests, forms/either_form.tests and files/uploading.tests.

It uses Stet's look, data_table, zoomable, undo, uploads, icons, dialog, toasts, tabs, menus, tooltips,
shortcuts and combobox. These parts might have fitted, and were left out:

- extra/panes fills its parent, while here the map's width follows the window's height, and the page scrolls on past the map.
- data_table's grid edits cells in place, but not lists or records, which a site's machines and spot are. A form does that.
- combobox's SearchableSelect is for more options than can be scrolled through. A team is short, so engineers are chosen from a plain select.
