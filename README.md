# Hospital Regions as Traveled

A state allocates hospital beds by official regions, but patients cross their boundaries every day. This page groups towns by where their residents go for each kind of care, and compares those regions with the official ones. A planner can then draft one map for all care.

The state, Alto Araçá in Brazil, is made up, and so are its 125 towns. The counts are made-up yearly totals of admissions between towns, with no individual records.

## Running it

The page is written in Stet and has no server. Stet's pages are experimental, and this one has been tried only in Chromium.

    stet run --watch    # serves it at http://127.0.0.1:8080, and needs Node 22.15 or later
    stet prove          # proves the rules
    stet test           # runs the tests, many of which need Chromium

## An example

1. Open the page. It shows all care in 2026, with the target that each region treat 70% of its own residents. The panel says that 21% of admissions cross an official boundary, and 13% a traveled one. All 7 traveled regions meet the target, but only 5 of the 10 official ones do.
2. Click "Official", type "Umburana" in "Find a town", and press Enter. Its region, Chapada, treats 34% of its own. It sends away 10,906 admissions, and Agreste takes the most, 4,998.
3. Click "Start a draft", and then "Join to Agreste". Agreste now has 25 towns, and treats 78% of its own.
4. Click "Whole state". The draft has 9 regions, of which 5 meet the target. Its boundaries are crossed by 64,714 admissions, against 69,799 for the official ones.
5. Click "Download draft". That saves draft.csv, which has a row for each town, such as `Umburana,Agreste`. "Open a draft" brings it back.

You can also choose another year, specialty, urgency or target, or limit the towns in a region, and the flows and regions are redrawn. Select a region on the map or in a list to see what it imports, what it sends away and which trips pass a nearer hospital. Overlay one map's lines on the other, or replay the merging to see which town joined which, and why. Below the map are ribbons and tables that compare the regions, and say what each hospital offers.

## What is proved, and what is only tested

The proofs cover how towns are divided, the regions' admissions and marks, bypasses, the scorecard and what an edit may change. Each rule below that's proved says so, and then it holds for any towns, borders and counts. **Every other rule is only tested.** So are the made-up state and counts, the official map's assignment of towns, and the reading and writing of CSV. So are the whole state's percentages, the count of regions below the target, the overlaps, the ribbons, and a region's main hospital, population and official or traveled name.

The proofs leave two gaps. They don't show that the page passes your choices to the calculations, or draws the answers rightly, so its tests compare it with a small year that was worked out by hand. And they hold whenever the code returns an answer, so they don't rule out a panic. Only the merging is proved to end.

## Rules that must always hold

- Every town is in exactly one connected region, and no region is empty or listed twice. This is proved for the official map, the traveled one, each step of the replay and any draft, however it was made.
- On every map, admissions sent out equal admissions received, and none is lost or counted twice. This is proved.
- A region is marked exactly when it misses the target, as one without admissions does. Its percentage is rounded down, so it reaches the target only if the region does. This is proved.
- A trip is a bypass exactly when a hospital nearer to home, in any direction, offers its specialty. Nobody who's treated in their own town counts. This is proved.
- No region's label has its middle on another region, or off the coast nearer to one, on any map at any size. The placing is proved. Finding whose land a point is on, and where the browser draws that middle, are only tested.
- A draft's region has one name, and its towns are listed under it. No other region has that name, even with other capitals or spacing, or with characters that show nothing. This is proved, but which characters count as spacing or as nothing is only tested.
- An edit changes just the towns that it names, and puts them under the chosen or typed name. A new region or name never takes in another region's towns, and a refusal changes nothing. This is proved.
- No draft alters the official or the traveled map, or their figures. This is proved.
- A draft comes back from its link, its file or Undo with the same towns under the same names. This is proved only for the link's text.
- "Follow the patients" moves a town only to the region that treated the most of its residents, and more than its own did. It lists exactly the towns that changed region, once each, with their old and new regions. No one or two held-back towns could then move and leave every region connected. All that is proved. That one Undo takes back the whole click is only tested.

## The other rules

### Drawing the regions

- Towns are neighbors exactly when they share a side of at least 5 km. This is proved, but making the shapes and measuring a side are only tested.
- Every town starts alone, and only a region that misses the target is made to join a neighbor. No region exceeds the size limit, and one is left below the target only if joining any neighbor would exceed it. Each step of the replay is that of the real merging, and the last is the traveled map. This is proved.
- Of the regions below the target, the one that sends the largest share of its patients to a neighbor joins first. A tie goes to the neighbor that sends it the most, and then to a fixed order. This, and the replay's shares and reasons, are tested against a slower, simpler version.
- A town may join a region that treats none of its patients. The order is arbitrary for towns with no trips, so a sparse file gives odd shapes. A merge may pull a region below the target, even if the size limit then keeps it there. With no limit, a region misses the target only if the state has no admissions. The regions may not be the smallest that would meet it.
- A label keeps off other labels, the pin and its town's name, and off a hospital's mark if there's room. It moves up to about 60 pixels each way to do so. It's left out if it finds no place, or if more populous regions have taken its usual ones.

### The figures

- What a region keeps, sends and receives, in admissions and bed days, comes from the year's counts for the chosen specialty and urgency. All the maps are judged by the same counts and target. This is proved.
- A region's bypasses are its residents', even those that stay inside it, and the state's are all of them. Each names the nearest hospital that offers the specialty, by a straight line to the nearest kilometer. This is proved.
- A selected region's lists have just its own trips, with each row once and the largest first, and add up to the figures above them. This is proved, but not which partner or kind of care a trip is listed under. The panel shows only the five largest routes and the six largest bypasses.
- Beds are admissions times a made-up average stay for each specialty, over 365 days.
- A draft's scorecard has each region's share for all specialties and for each one, and the beds that its residents fill anywhere, to the nearest one. Both follow the chosen year and urgency. Its two closing rows give the whole state's share that stays in its region, and aren't marked. These figures and marks are proved. The state's beds are rounded from its own total, so the regions' may add up to a little more or less.

### Drafts

- "Start a draft" copies the chosen official or finished traveled map, with its names, in place of any earlier draft. It's turned off while the draft is shown. The year, care, target and counts change only a draft's figures, and the size limit doesn't apply.
- While the draft is shown, the overlay, overlaps and ribbons compare it with the official map, and the whole state's panel gives the share of admissions that cross its boundaries.
- A region's panel can move the selected town to a region that it borders, or make it a new region. It can rename the region, or join it to a neighbor, whose name stays. Each move first shows both regions' percentages before and after. A region whose last town leaves is gone.
- Every refusal says why. A town can't leave if its region would fall into pieces, and the page then names the towns that would be cut off from the most populous piece.
- Names are tidied, whether they're typed, in a file or in a link of any age. Characters that show nothing are dropped, such as a zero-width space, a soft hyphen or an emoji's joiners. Then each run of white space becomes one space, and the ends are trimmed. The result has 1 to 40 characters, which is checked whenever a name is made. An accented letter is one character, however it was typed.
- Accents make names differ. So do look-alike letters from different alphabets, and a space that's left out, as in "LitoralSul". In a file or a link, towns whose names become the same are one region.
- "Undo" takes back one step at a time, as far back as the page's loading. Starting a draft, opening one and pasting a link that differs only in its draft are steps too.

### Following the patients

- The button is offered while the draft is shown. It counts all of a region's hospitals together, in the chosen year, specialty and urgency. The target and the size limit play no part.
- Every town is judged by the draft as it stood, so a second click may move more. A town stays if its own region ties for the most, or if it has no admissions. A tie between others goes to the name that sorts first. This is proved, but not that the sorting is alphabetical. It ignores capitals and accents, and of names that differ only in an accent, the one without it is first.
- If all the moves together leave every region connected, all are made. Otherwise the click still goes ahead, and some towns are held back where they were, and counted. This is proved. Which towns those are is only tested, and three or more that could move only together may be among them.
- Regions keep their names, and one that gains a town as its last one leaves goes on.
- The page says how many towns moved, and lists them alphabetically until the next step or click. It doesn't name those that were held back. A click that moves no town isn't a step for Undo.

### Files, links and keys

- "Open counts" reads a CSV file for these towns, and offers a year to download and start from. Repeated rows are added together. One bad row refuses the whole file, such as an admission for a specialty that the hospital doesn't offer.
- A draft's file has the columns `town,region`, and is read in any order. It's refused whole, naming the culprit, for an unknown, missing or repeated town, a bad name or a region in pieces.
- Either file may have 20 MB. With 330,000 rows in one year, it can take two or three seconds to change the care, one to edit a draft and about two to follow the patients.
- The scorecard can be downloaded with its marks, and so can the towns with their regions on each map.
- The address keeps the choices, and the draft after its `#`, so a link or a reload restores them. A damaged link gives a notice and no draft, and so does one whose tidied names or regions are refused.
- Opened counts last until the page is reloaded. The address says only that some were opened, without the file's name. It then loads its choices and draft on the made-up counts, under a notice. That stays through changes and reloads, until it's dismissed or counts are opened. After "Dismiss" or "Use the made-up counts", the address no longer gives it.
- Escape closes a menu, a dialog, a tooltip or the list of "Find a town". With nothing to close, it goes back to the whole state. But it keeps the selection in the choice of year and in any text field other than an empty "Find a town".

## The code

In site/src, rules/ has the rules, made_up/ the state and its counts, drawing/ the pictures' geometry and views/ the markup, and app.stet puts them together. The claims are in rules/, where whole_way.stet follows a year's counts through to a region's figures, and in atlas.stet, selection.stet, drawing/labels.stet and made_up/state.stet. A module's tests are beside it, the page's are at the top of site/src, and what they share is in helpers/.

The page uses Stet's look, data_table, zoomable, tabs, combobox, tooltips, dialog, icons, undo and uploads. The side panel's lists aren't data tables, since they're bar charts or short sentences in a fixed order. Toasts were left out, because a refusal should stay in sight beside its button, and Undo shouldn't expire. A town's moves aren't in a menu, so that their percentages can be compared at a glance.
