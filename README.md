# Hospital Regions as Traveled

A health planning dashboard for Alto Araçá, a made-up Brazilian state of 125 towns. It groups the towns by where their residents go for each kind of care, and compares those regions with the official ones. A planner can draft one map for all care from either. The counts are made-up yearly totals between towns, with no individual records.

It's a web page with no server, written in Stet. Stet's pages are experimental, and this one has been tried only in Chromium.

    stet run --watch    # serves it at http://127.0.0.1:8080, and needs Node 22.15 or later
    stet prove          # proves the rules
    stet test           # runs the tests, for which the page's need Chromium

## Using it

- **Choose** a year, a specialty, a level of urgency, and the share of its own residents that each region should treat. The flows and the regions are redrawn. A size limit caps the towns in one region.
- **Select a region** on the map, in a list or by finding a town, to see what it imports, what it sends away and which of its residents' trips pass a nearer hospital. Escape goes back to the whole state, unless it has a menu, a dialog or a tooltip to close. In "Find a town" it closes the list first, and goes back only while the field is empty. In any other text field, or in the choice of year, it keeps the selection.
- **Compare** by switching maps, by overlaying one's lines on the other, or in the ribbons and tables below. The table of towns says what each hospital offers. The towns and their regions on each map can be downloaded, with whether each region meets the target.
- **Replay the merging** to see which town joined which, and why.
- **Draft one map** for all care, as below.
- **Open counts** of your own for these towns, as a CSV file. Download a year to start from.

The choices are kept in the address, so a view can be sent as a link. An opened file of counts isn't, nor is its name, and it lasts only until the page is reloaded. The address says just that counts were opened. It then loads with its choices and draft on the made-up counts, under a notice that says so. The notice stays, through changes of choice and reloads, until it's dismissed or counts are opened. After "Dismiss" or "Use the made-up counts", the address no longer gives it.

## Drafts

- **"Start a draft"** copies the official or the finished traveled map, whichever is chosen, with its names, and replaces any earlier draft. It's turned off while the draft itself is shown. The year, care, target and counts change a draft's figures, and never its towns or names. The size limit doesn't apply. While the draft is shown, the overlay, overlaps and ribbons compare it with the official map.
- **Edit it in a region's panel.** Move the selected town to a region that it borders, make it a new region, join its region to a neighbor, whose name stays, or rename its region. Each move first shows both regions' percentages before and after. A region whose last town leaves is gone.
- **A town can't leave if its region would fall into pieces.** The page names the towns that would be cut off from the most populous piece. Every refusal says why, and changes nothing.
- **"Follow the patients"** is offered while the draft is shown. It moves each town to the draft region whose hospitals together treat the most of its residents' admissions, in the chosen year, specialty and urgency. The target and the size limit play no part.
  - Every town is judged by the draft as it stood before the click, so a second click may move more. Regions keep their names. One that's left with no town is gone, and one that gains a town as its last one leaves goes on.
  - A town stays if its own region ties for the most, or if it has no admissions. A tie between others goes to the first name in alphabetical order, ignoring capitals and accents. Of names that differ only in an accent, the one without it is first.
  - If all the moves together leave every region connected, all are made. Otherwise some towns are held back where they were, and never sent to a second choice. None of them could then move, alone or together with one other. A group of three or more that could move only together may still be held back.
  - The page says how many towns moved, and lists them alphabetically with their old and new regions, until the next step or click. It counts those that were held back, and doesn't name them. The click is one step for Undo, or none if no town moves.
- **Names** are tidied, whether they're typed, in a file or in a link that was saved earlier. Characters that show nothing are dropped, such as a zero-width space, a soft hyphen or the joiners in an emoji. Then each run of white space becomes one ordinary space, and the ends are trimmed. The result has 1 to 40 characters, and differs from the other names. An accented letter is one character, however it was typed.
  - In a file or a link, towns whose names become the same are one region. A link whose names or regions are then refused is damaged.
  - Letters of different alphabets still differ, however alike they look, so a Cyrillic "о" in place of a Latin "o" makes another name. So does leaving a space out altogether, as in "LitoralSul".
- **"Undo"** takes back one step at a time, as far back as the page's loading. Starting a draft, opening one and pasting another draft's link are steps too.
- **The whole state's panel** gives the share of admissions that cross the draft's boundaries, while the draft is shown.
- **The scorecard** has each draft region's share for all specialties and for each one, in the chosen year and urgency, and the beds that its residents fill anywhere. Its two closing rows are the whole state's, and aren't marked. Their beds are rounded from the state's total, so the regions' may add up to a little more or less. It downloads with its marks.
- **The draft is in the address,** after the `#`, so a link or a reload restores it. A damaged one gives a notice and no draft.
- **It downloads as CSV,** with the columns `town,region`, and "Open a draft" reads that in any order. A file is refused whole, naming the culprit, for an unknown, missing or repeated town, a bad name or a region in pieces. Like a file of counts, it may have 20 MB.

These must always hold:

- However a draft was made, edited or opened, every town is in exactly one connected region, admissions sent equal admissions received, and just the regions that miss the target are marked.
- No two of a draft's names differ only in their capitals, their kind or amount of spacing, or characters that show nothing.
- No region's label has its middle on another region's land.
- An edit moves only the towns that it names, a refusal changes nothing, and no draft alters the official or traveled figures.
- A draft comes back from its link, its file or Undo with the same towns under the same names.
- "Follow the patients" only ever moves a town to the region that treated the most of its residents. The towns that it lists are exactly those that changed region, and one Undo takes back the whole click.
- After "Follow the patients", no one or two held-back towns could move and leave every region connected.

## Rules that the owner has settled

- **A merge may pull a region below the target,** even if the size limit then keeps it there.
- **A nearer hospital counts as passed in any direction.**
- **A region without admissions is marked** as missing the target.
- **A town may join a region that treats none of its patients.**
- **Names that differ only in their capitals are the same name,** so "agreste" is refused beside "Agreste". Accents do count.
- **The scorecard's beds follow the chosen urgency.**
- **"Follow the patients" holds towns back and counts them,** and never refuses the whole click.

## The rules, and what's proved

The rules below are proved for any towns, borders and counts. They share two gaps, which are only tested:

- **The page itself.** The proofs cover the calculations. They don't show that the page gives those the chosen year, care, target, size limit, draft and region, or that it draws their answers rightly.
- **That there's an answer.** A proof holds whenever the code returns one, and doesn't rule out a panic. Only the merging is proved to end.

### Proved

- **Every town is in exactly one region, and every region is connected.** A list of regions has each one once, and none is empty. That covers the official map, the traveled one, each step of the replay and any draft, however it was made.
- **Towns are neighbors exactly when their shapes share a side of at least 5 km.** Making the shapes and measuring a side are only tested.
- **Admissions sent out equal admissions received** on every map, and none is lost or counted twice. What a region keeps, sends and receives, in admissions and in bed days, comes from the year's counts for the chosen specialty and urgency. All the maps are judged by the same counts and target.
- **A trip counts as a bypass exactly when a nearer hospital offers its specialty.** The hospital that's named is the nearest that does, and distances are right to the nearest kilometer. Nobody who's treated in their own town counts. The state's total and each region's have just those trips.
- **A selected region's lists have just its own trips,** and add up to the figures above them. Each row is there once, with all of its admissions, and the largest is first. The panel shows only the five largest routes and the six largest bypasses, so those add up to less. Which partner region or kind of care a trip is listed under is only tested.
- **A region is marked exactly when it misses the target.** Its percentage is rounded down, so it reaches the target only if the region does.
- **Only a region that misses the target is made to join another, and the merging ends.** No traveled region exceeds the size limit, and one is left below the target only if joining any neighbor would exceed it.
- **No label is placed with its middle on another region,** or off the coast nearer to one. Finding whose land a point is on, where the browser draws that middle, and that a region gets a label at all are only tested.
- **The replay is the real merging.** Each step has the regions that the merges so far give, and the last has the traveled map's.
- **A draft's region has one name, which no other has,** even in other capitals, and each town is listed under its region's name. That a name is tidy and has 1 to 40 characters is checked whenever one is made. Which characters the tidying drops or turns into a space is only tested.
- **An edit that's accepted changes just the towns that it names,** and puts them under the chosen region's name or the typed one. A new region or a new name never takes in another region's towns. An edit makes a new draft, so a refusal can't change the old one.
- **"Follow the patients" moves a town only to the region that treated the most of its residents,** and more than its own did, by the draft as it stood. A tie between others goes to the name that sorts first.
- **Every such town moves, if all the moves together leave the regions connected.** Otherwise some are held back. Their count is right, and no one or two of them could then move and leave every region connected. A larger group might.
- **The list after that click has exactly the towns that changed region,** once each, with their old and new regions.
- **No draft alters the official or the traveled map,** or their figures.
- **The text of a draft's link reads back** with the same towns under the same names.
- **The scorecard's figures are those of the year's counts,** for each column's specialty and the chosen urgency. A region's cell is marked exactly when it misses the target, the state's rows count the admissions that stay in their region, and beds are right to the nearest one.

The claims are in site/src/rules, where whole_way.stet follows a year's counts through to a region's figures, and in atlas.stet, selection.stet, drawing/labels.stet and made_up/state.stet.

### Only tested

- **That towns are grouped by where their residents go.** Which merge comes first, and the share and the reason that the replay gives for it, are compared with a slower, simpler version of the rule.
- **Keeping a draft:** that a new one is a copy of the chosen map, that a file, the address and Undo bring it back, that an earlier link's names are tidied, and that a damaged link is noticed.
- **Which edits are refused,** and which towns are said to be cut off. Also the percentages that are shown before a move.
- **The rest of "Follow the patients":** which towns are held back, alphabetical order in ties and in the list, and that a click is one step for Undo, or none.
- **The official map:** that it has the state's towns and borders, and puts each town in its assigned region.
- **Other figures and names:** the whole state's percentages, the count of regions below the target, beds outside the scorecard, the overlaps and the ribbons. Also a region's main hospital and population, and an official or traveled region's name.
- **Reading and writing CSV,** and the made-up state and counts.
- **All that the page draws and does.** Its tests open a year of ten rows, and compare the figures, lists, marks and flows with answers that were worked out by hand.

## What the brief left open

- **Which neighbor a region joins.** Of the regions below the target, the one that sends the largest share of its patients to a neighbor goes first. A tie goes to the neighbor that sends it the most, and then to a fixed order. This meets the target, but may not give the smallest regions that would. The order is arbitrary for towns with no trips at all, so a sparse file gives odd shapes.
- **When a traveled region can miss the target.** The whole state treats all of its own, so with no size limit that happens only if there are no admissions.
- **To pass a hospital** is to go to one that's farther from the home town, in any direction, by a straight line to the nearest kilometer. A region's bypasses are those of its residents, even if they stay inside it.
- **Beds** are admissions times a made-up average stay for each specialty, over 365 days.
- **Towns are neighbors** if they share at least 5 km of border.
- **A region's label** has its middle on its own land, or off the coast with its own land nearest, on every map and at any size. It keeps off other labels, the pin and the pin's town's name, and off a hospital's mark if there's room. It moves up to about 60 pixels each way to do so, and is left out if it finds no such place, or if more populous regions' labels have taken its usual ones.
- **One bad row refuses a whole file of counts,** such as an admission for a specialty that the hospital doesn't offer. Repeated rows are added together. A file may have 20 MB, though with 330,000 rows in one year it takes two or three seconds to change the care, one to edit a draft and about two to follow the patients.

## The code

In site/src, rules/ has the rules, made_up/ the state and its counts, drawing/ the geometry of the pictures, and views/ the markup. drafts.stet keeps the draft and its steps, and app.stet puts them all together.

It uses Stet's look, data_table, zoomable, tabs, combobox, tooltips, dialog, icons, undo, and the file button and drop zone of uploads. The short lists in the side panel aren't data tables, since they're bar charts in a fixed order, and the tables below have the figures to sort. Nor is the list of towns that followed their patients, which is short sentences in a fixed order. Toasts were left out, because a refusal should stay in sight beside its button, and Undo shouldn't expire. A town's moves aren't in a menu, so that their percentages can be compared at a glance.
