# Reviews

## 2027-01-09, at 9b50a7f

Three bugs were found, each seen in the built page in Chromium. No figure, mark or total was wrong, and no proved rule failed.

**Tried.** "Follow the patients" against a separate model: 208 clicks in the page, and 1,280 drafts through the rules alone, over every year, specialty and urgency. 500 random edits, Undos and choices, checking the moves that are offered and their percentages, the panel, the scorecard and the table of regions. 45 odd names, those accepted going through the draft's file and link. Files that were doubled, cut short, badly encoded or of 330,000 rows (4 s to open, and about 1 s a click). Also double clicks, 60 quick Undos, bad addresses, pasted links, Back, table filters on a region that has gone, and a phone's screen. Only Chromium was used.

### Bugs, worst first

1. **"Follow the patients" holds back towns that can move, and gives a false reason.**
   - Input: at `?specialty=cardiology&urgency=elective&limit=15`, with the made-up counts for 2026, click "Start a draft" and then "Follow the patients".
   - Right: the towns Buriti Fundo and Vale do Caju move from the region Buriti Fundo to Barra do Jatobá, which treats the most of their residents (44 of 140, and 26 of 58). The ticket moves such towns, and README.md says that those which can move only together still do. Every region stays connected: "Open a draft" accepts the click's result with just those two changed, and the totals fall from 2,197 to 2,127.
   - Seen: both stay, among "23 towns were held back, as moving would have left a region in pieces". More clicks say "No town moved." It's rare: the search found it in 1 of the 1,280 drafts, though it tried only some groups where over ten towns were held back.

2. **Two regions can have what reads as the same name, so a stray space in a file splits a region without warning.**
   - Input: download a draft of the official map. In the row `Ilha Serena,Litoral Sul`, put a second space after "Litoral", or a no-break space in place of the first, and open the file. Or select Ilha Serena, click "Make it a new region", and type the name with two spaces.
   - Right: the name is refused, as " Litoral Sul " and "litoral sul" are, or the file's row is read as Litoral Sul. Names have to differ from each other, and nobody can tell these apart on the page.
   - Seen: it's accepted. There are 11 regions, and the map, the list and the scorecard each show "Litoral Sul" twice, at 93% and 75%. The totals go from 69,799 to 70,291, and the panel of Litoral Sul offers "Join to Litoral Sul". "Agreste" with a zero-width space after it is accepted beside "Agreste" too, and so is a name that's only a zero-width space.

3. **Escape does nothing after a region is selected by finding a town.** This one is small.
   - Input: type "Umburana" in "Find a town", press Enter, and then Escape.
   - Right: the whole state's panel. README.md says that Escape goes back there "unless it has a menu, a dialog or a tooltip to close", and the field is empty, with its list closed.
   - Seen: the region stays selected, however often Escape is pressed, until the focus leaves the field.

### For the owner to decide

README.md allows each of these, but they could hurt a planner.

- **Held-back towns aren't named.** On a draft of the official map, oncology for 2026 moves 55 towns and holds back 26, which the planner has to find by hand. This is README.md's open question.
- **A region's name can jump across the state.** Add to the ticket's case 7 one admission from Buriti Fundo to Ilha Serena. Ilha Serena leaves Ilhas, but Ilhas isn't gone. It's now Buriti Fundo alone, 524 km away, cut from Gerais and treating 0%. The ticket says that a region "whose last town leaves is gone".
- **Pasting a link usually empties Undo.** It's a step only if the link's other choices are the same as the page's. If even the selected town differs, the page loads again, with Undo turned off. The browser's Back does bring back the earlier draft.
- **A doubled or shortened file opens without warning.** With the rows for 2026 pasted in twice, there are 661,298 admissions for 330,649, and so twice the beds. Cut at a row halfway down, the file gives 14% crossing an official boundary, for 21%. A draft's file that's cut in its last name gains a region, "Vale do Jat".
- **The merging can give one region where several would do.** At `?target=89`, the traveled map is the whole state. Yet the official Vale do Jatobá (89%) and all the rest (97%) both meet that target.

## 2027-01-09, a second look, at f450185

One more bug was found, in the built page in Chromium. No figure or total was wrong, and no proved rule failed. The code hasn't changed since the review above, so its three bugs still stand.

**Tried.** That review looked mostly at drafts, so this one looked at the rest. 100 views of the traveled and official maps were compared with a separate model, 60 with the made-up counts and 40 with random files, some sparse and full of ties. That covered the merging, a step of the replay, a region's partners, beds and flows, the tables of regions and bypasses, and the towns' download. 2,000 random clicks and keys, half of them at a phone's size, gave no error, and each of 50 reloads along the way restored the view. Also 29 odd files of counts, and one of 19 MB with every possible trip at the largest count (3 s to open, with the right total). Also a draft of 125 regions, names like formulas in the downloads, the tables' search and order, the replay's controls, zooming, dark mode, and where labels fall in windows from 390 to 1,920 pixels wide. Only Chromium was used.

### Bug

1. **On a laptop's screen, the traveled map puts a region's name and percentage on another region.**
   - Input: with the page 1366 by 650 pixels, open `?specialty=general`, and look at the west of the map.
   - Right: a label is on or beside its own region, or is left out, as others are when there's no room. A planner reads a region's share from it. A draft of the same map keeps its labels by their own land.
   - Seen: "Vale do Carcará 76%" lies wholly inside Barra do Jatobá, right above that city's hospital, and clicking it selects Barra do Jatobá, which treats 86%. The name on Vale do Carcará's own land is "Barra do Jatobá", so the two read as swapped. "Itarema 84%" is under Vale do Caju's hospital, and clicking it selects Vale do Caju. At `?limit=10`, "Vale do Carcará ▼ 51%" is off its own land too, and partly on Barra do Jatobá, which meets the target.
   - It depends on the size. Vale do Carcará's label is also misplaced at 1536 by 730, on a phone, and on the small map below even in a large window. The large map is right at 1366 by 768 and 1920 by 950. The lists and tooltips name the right regions.

### For the owner to decide

README.md allows each of these or doesn't say, but they could hurt a planner.

- **A looser size limit can mark a region that a tighter one doesn't.** At `?limit=24`, all 7 traveled regions meet the target. At `?limit=25`, Pedra Sonora is marked at 69%, and its panel says "Joining any neighbor would break the size limit". That reads as if the limit were too tight, though the first map fits it. It follows from the settled rule that a merge may pull a region below the target.
- **"Start a draft" and a reload lose the earlier draft for good.** Edit a draft, choose "As traveled", click "Start a draft", and reload. Nothing asks first, Undo is then off, and the browser's Back leaves the page. Only a link or a file that was saved earlier brings it back.
- **A link to a view of opened counts shows other figures.** Open a file for 2018 and 2019, choose 2018, and reload or send the link. The address still says `?year=2018`, but the page shows the made-up 2026, with no notice beyond its usual subtitle and year. The downloads of the towns and the scorecard don't say which counts they're from either.
- **Two things aren't shown on the map when they're asked for.** With the map zoomed in three times, "Find a town" selects Buriti Fundo but leaves it out of sight. And while the replay is paused, the panel still says of its trips "Point at one to see it on the map", but pointing shows nothing.
