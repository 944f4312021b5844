# Two Dispatch Plans Untangled

This web page shows why a new dispatch method sends different cars. You give it an old and a new assignment of drivers to the same riders, at one *moment* in a grid city. It follows their differences into *chains*, where one driver's reassignment displaces the next. You accept or reject each chain whole, and export the resulting *blend* of the two plans. There's no server, and your work stays in the browser.

It's written in Stet, whose pages are experimental, and it has only been tried in Chromium.

    stet run --watch    # serves it at http://127.0.0.1:8080
    stet prove          # proves the claims
    stet test           # runs the tests, some of them in Chromium
    stet release        # writes the site to site/dist

## A first example

The page opens on an invented moment, and its menu has others. To use your own, press **Load plans**, and replace what's in its three boxes. Paste this into **City**, where `x` and `y` count blocks, and `seconds` is how long a rider has waited or how long until a driver is free.

```csv
kind,name,x,y,seconds
rider,Ana,0,0,60
rider,Ben,6,0,30
rider,Cy,0,4,120
rider,Dee,8,4,0
driver,Car 1,5,0,0
driver,Car 2,1,0,0
driver,Car 3,7,4,0
driver,Car 4,8,9,0
```

Paste this into **Old plan**.

```csv
rider,driver
Ana,Car 1
Ben,Car 2
Cy,Car 3
Dee,Car 4
```

Paste this into **New plan**, which leaves Cy with no car.

```csv
rider,driver
Ana,Car 2
Ben,Car 1
Cy,
Dee,Car 3
```

Give the moment a name, and press **Untangle these**. The table lists two chains.

| Chain | Riders | Waiting | Empty driving | Worst delay |
|-|-|-|-|-|
| A Clear gain | 2 | −4 min | −1.6 km | None |
| B Strands a rider | 2 | Not a saving | −2.2 km | Stranded |

In A, Ana and Ben trade cars. In B, Dee gets a nearer car, but it was Cy's. Select a chain in the table or on the map to read it swap by swap, or press **Untangled** to see them all pulled straight.

Turn on A's **Accept** switch. The map follows your blend, and so does the scoreboard above it, which also reads "Average wait 3 min 38 s → 2 min 38 s".

| Riders with a car | Change in waiting | Change in empty driving | Worst delay |
|-|-|-|-|
| 4 of 4 | −4 min | −1.6 km | None |

Press **Export**, and then **Download the plan (CSV)**. You get this file.

```csv
rider,driver,outcome,wait_seconds,empty_meters,chain,plan
Ana,Car 2,served,90,200,A,new
Ben,Car 1,served,60,200,A,new
Cy,Car 3,served,330,1400,B,old
Dee,Car 4,served,150,1000,B,old
```

Export also offers an HTML report with instructive examples. The page suggests those, and you can change them and add notes. With more chains, you can set your own limits and press **Best blend** for the best mix within them. Press `?` for the keys.

## What's proved, and what's only tested

The proofs cover what's worked out from a city and its two plans, and what each kind of save should store. A proof says that an answer is right, and not that one always comes, though untangling is proved to finish, and untangling and blending never to crash. It's only tested that the page and the downloads show those answers, for the right chain and blend. The same goes for drawings, layout, wording and colors, except where they're named below. Each rule's claims are in the files in parentheses.

**Any mix of chains gives each driver at most one rider, and each rider at most one driver** (plan, chains, promises, blended). It's proved that the blend follows the new plan on the accepted chains and the old plan elsewhere. The exported plan is proved to have one line for each rider, with that blend's driver, wait and empty drive, and no name on two lines. Writing those lines as CSV, with each rider's outcome, is only tested. So is keeping the list of accepted chains in order with no repeats.

**Every difference is in exactly one chain** (chains, study, promises). It's proved that a rider whose driver changes is in one listed chain, and any other rider in none. Each rider in a chain hands their old driver to the next, and no driver passes between chains. The chains' letters and the wording of their steps are only tested.

**A chain that strands a rider is never presented as a saving in waiting time** (effect, averages, words, story, lessons, scores, blended). This much is proved:

- A chain's verdict is "Strands a rider" exactly when it does, and its waiting is then "Not a saving". Its summary names the rider, says that it's not a saving, and gives the others' total waiting only if that goes up.
- It's never an easy win. Its title can only be "Strands a rider", "A false economy" or "The longest ripple", and the line beside that says that it's not a saving.
- Accepting it never lowers the blend's change in waiting, whatever else is accepted.
- Exactly when a blend accepts one, the scoreboard has the "stranded" badge with the right count, and the note "Stranding chains add delays, never savings". It then marks neither waiting nor empty driving as good, however many riders are newly served.
- Its average wait ends in "Stranded", marked as bad, and so does that of any blend that accepts it.
- The export's warning is there exactly when the blend strands someone, and counts and names them all.

It's only tested that the table sorts these chains last, and that their words are red. The test of color reads the style sheets, and would miss a rule that recolored them by another selector.

**The figures follow the rules below** (effect, totals, delays, averages, words, scores). Each chain's changes and verdict, the easy wins and the blend's totals are proved. So are the worst delay, with its ties, and the average wait, with who counts, its rounding and its color. The scoreboard is proved to have the blend's figures, rightly written, except for empty driving, whose text is only tested wherever it appears. So are the summary and the other wording of a chain that strands nobody.

**A blend has the warning exactly when it breaks a limit** (breaches). It's also proved which chains are over, which riders put them over, and how far over the driving is. The warning's words, the table's marks, what a field accepts, and that limits stay with their moment are only tested.

**Best blend strands nobody and keeps every limit, and no other such mix beats it** (best, knapsack). That's proved for all five steps of the ranking. That it finishes, and how soon, is only tested. `stet profile site/src/best.tests --only hardest` times about the hardest moment, which took under a second on a 4-core Linux machine.

**Each suggested example's title fits its chain** (lessons). For instance, "One rider pays for the rest" is proved to go only to a chain in which just one rider waits longer. It's only tested that any are found, that the best chain is picked for each, and that Export and the report use the same titles.

**A moment is what its sheets say** (city, sheets, study). Whenever one is opened, it's checked that no two riders or two drivers share a name, that no name is blank, and that both plans use only the city's riders and drivers. The reader is proved to refuse a plan that would break this. The rest of reading, its warnings and the two invented dispatch methods are only tested.

**Your latest saved work on a moment is only dropped by Forget** (kept, shelf, version). It's proved that what's to be stored when a moment is saved, left or forgotten has every other moment's latest work and name unchanged, even if only the first of its two writes fits. A saved or left moment then has just that work, and a forgotten one has none. An untouched invented moment may be left out. It's only tested that the page stores this and never saves an older version, and that "Not saved" shows. Those tests fill Chromium's real storage, and have two tabs take turns.

**Names, Undo and Keep it** are only tested, by drawn sessions and by trying each way back to a moment. That the page fits a phone, and that neither a flip nor "Not saved" moves the map, is tested at several widths in one font. The report's layout has only been looked at.

## The rules

### Sheets

- A city may have 500 riders and 500 drivers. `x` and `y` go from 0 to 99, and `seconds` up to 7200, where a blank is 0. The `seconds` column can be left out, but only from a sheet that has no data besides the other four.
- A rider's or driver's name has up to 40 characters. Names are compared exactly, so "Car 1" and "car 1" are two drivers. The maps and cards shorten one of over 14 to its first six, "…" and its last six.
- The exported CSV marks a name that a spreadsheet could run as a formula, as in `'@ana`. It leaves `007` unmarked.
- A plan that uses a rider or a driver twice is refused. A rider who is missing or has a blank driver has no car. Load plans warns of the missing ones, as in "Not listed, so no car: Ben, Cy", naming the first five in the city's order and counting the rest. The plan can still be loaded.

### Figures

- A block is 200 m and takes 30 s. A wait is the time so far, plus the time until the driver is free, plus the drive. Empty driving is that drive.
- A rider who only has a car in the new plan is *newly served*, and counts in no change in waiting, worst delay, average or limit on time. An extra pickup that strands nobody is an easy win, whatever it costs the other riders.
- A chain *strands* a rider who has a car in the old plan and none in the new, even if it serves someone else instead. That wait has no end, so the chain's waiting is "Not a saving", though each rider's own waits are still listed. "Stranded" takes the place of the worst delay and of the second average, for the chain and for any blend that accepts it.
- A *change in waiting* is summed over the riders who have a car in both plans. A stranding chain's change is added to the blend's, and given in its summary, only if it's above zero. This goes chain by chain, so one's saving can't cancel another's delay.
- The *worst delay* of a chain or a blend is the most that any of its riders waits longer than in the old plan, or "None". "Stranded" is worse than any figure. A tie goes to the first rider in the city's order, except that a chain's summary names the first in its steps.
- The *average wait* counts the riders whom the old plan serves, even if their car doesn't change, and isn't shown if there are none. On the scoreboard it goes from the old plan to the blend, for the whole city. In a chain's panel it goes from the old plan to the new, for that chain's riders, whether it's accepted or not. The report has both.
- An average is rounded to the nearest second, with a half going up. The second one is green if it's lower, red if it's higher or "Stranded", and plain if the two read the same.
- The scoreboard keeps its height, so that a flip doesn't move the map. A long figure is set smaller, and a long name or warning scrolls in its own box.

### Limits, and the best blend

Each limit is blank at first, for none, and equal to a limit is within it. A stranded rider breaks either limit on time, if it's set.

| Limit | Entry | What's over it |
|-|-|-|
| Longest delay | Whole seconds, 0 to 7200 | A chain whose worst delay is greater |
| Longest wait | The same | A chain with a rider who waits longer than this, and also longer than in the old plan |
| Extra empty driving | Km with at most one decimal, 0 to 1000 | A blend whose whole change is greater, so one chain's saving can pay for another |

- An entry counts when you press Enter or leave its field. It's digits, with a point before any decimal. Anything else is refused beside the field, which goes back to the earlier limit. Changing a limit flips nothing, and is a step of Undo.
- A chain that's over is marked in the table, and its panel names the riders and the limit. It can still be accepted, and the scoreboard, Export and the report then warn, as in "Over your limits: A, F; empty driving by 0.6 km". The report also states the limits and the blend's worst delay.
- **Best blend** replaces your decisions in one step of Undo, and keeps your notes and examples. Among all mixes that strand nobody and keep your limits, it takes the one with the most riders served, then the least waiting, the least empty driving, the fewest chains, and the earliest chains, so that A and D beat B and C. All old always qualifies, and the page says so when nothing beats it. The answer is exact, and comes within two seconds.

### Moments and their names

- A moment that you leave stays in the menu with its decisions, examples, notes and limits, until you choose **Forget** there. The menu counts them, as in "0 accepted, 0 notes, 1 limit", and only mentions limits if there are any. An invented moment that you haven't touched isn't kept, and work from before there were limits opens with none.
- Sheets that you've edited are a new moment, with no decisions or limits yet. Sheets that only differ in layout, such as a blank line, are the same moment.
- A moment that's open or in the menu keeps its name however you reach it, unless you type another in Load plans. One Undo takes that back, along with the opening. A new moment with a blank name is "Untitled moment", and one that would have the name of the moment that you edited gets " (edited)" after it, once.
- **Keep it** takes back a Forget, with all of the moment's work and its name, and shows them at once if you've opened it again. A name that you've typed since stays. New work that you've done on it stays too, and the page then says that the earlier work can't come back. A change that you've taken back isn't new work, but Keep it then clears Undo.

### Saving, and other tabs

However little room is left, and whatever reloads and other tabs there are, a moment opens with its latest saved work. The browser has room for about 5 MB.

- The page shows **Not saved** for as long as a reload would show something other than what you see. It's under the top bar, or in the right margin where the page scrolls, and can't be dismissed. Every change tries again to save, and so does Forget.
- If there's no room to keep the moment that you're leaving, by the menu, Load plans, Undo or Redo, the page stays on it, says so, and points to Forget. Forget and Export still work, and **Keep draft** puts Load plans aside while you make room.
- If there's room for the moment that you leave but not for the next, the next opens unsaved. A reload then opens the one that you left, or else Weekday morning.
- A tab never writes over what another has saved since on the same moment. If it has no change of its own, it shows the newer work. Otherwise it stays on the moment, unsaved, and says why if you try to leave. It can still export, and saves again after a reload.
- Any save by another tab clears Undo.

## What may trip you up

- A refused file leaves the earlier sheet in its box, ready to load.
- A plan's row with no comma counts as a rider with no car, with no warning.
- Sheets that wait in Load plans aren't saved, and are replaced once another moment is opened.
- With the browser's storage blocked, a moment with work in it can't be left except by a reload, which loses that work.
- A click on a pin can open another chain whose route passes over it. The table always opens the chain that it names.
- A browser has no lock on its storage, so two tabs that save within a few milliseconds can clash.

## The code

The code is in site/src. The views read `shown`, and change the work only through `session`. The compiler checks that nothing writes to storage except by way of `session.perform`, which first takes in what other tabs have saved.

| Part | Files |
|-|-|
| Chains and figures | city, plan, chains, study, effect, totals, averages, delays, limits, breaches, and best with knapsack |
| Only for proofs | promises, measures, and proofs/ |
| Words | words, story, lessons, scores |
| In and out | sheets, sheet_checks, blended, report, and invent with dispatch |
| What's kept, and its rules | work, shelf, kept, version, names, keep_it |
| Changing the work | session starts each change, open_moment makes it, history records it for Undo, and saving writes it. forgetting has Forget |
| Other state | shown, selection, notices, picture, commands |
| Geometry | strand, geometry, drawing, labels, board |
| Views | app, top_bar, load_dialog, export_dialog, scoreboard, average_wait, limit_fields, city_map, chain_table, chain_panel, welcome, help |

A file's tests are beside it, in a .tests file of the same name. no_room, two_tabs and style cut across files, and readme loads the example above. The tests share helpers, page_helpers and town_steps.

The page uses Stet's look, data_table, zoomable, code_view, uploads, icons, dialog, menus, toasts, shortcuts and undo. These parts were left:

- **storage.slot,** since a slot whose save has failed holds a value that isn't saved, and stops following other tabs.
- **tabs,** since "In the city" and "Untangled" are one picture that moves, and not two panels.
- **panes,** since the layout has to stack on a phone and nothing needs resizing.
- **tooltips,** since the help sheet has the explanations, and a pin on the map only needs its SVG title.
- **data_table, in the report,** which is a file with no script.
