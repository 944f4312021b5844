# Two Dispatch Plans Untangled

A web page that shows why a new dispatch method sends different cars. It takes two assignments of drivers to the same riders, at one moment in a grid city, and follows their differences into *chains*, where one driver's reassignment displaces the next. Each chain can be accepted or rejected whole. There's no server, and your work stays in the browser.

It's written in Stet, whose pages are experimental. It has only been tried in Chromium.

    stet run --watch    # serves it at http://127.0.0.1:8080
    stet prove          # proves the claims
    stet test           # runs the tests, some of them in Chromium
    stet release        # writes the site to site/dist

## Using it

1. Pick an invented moment from the menu, or press **Load plans** for your own.
2. Select a chain on the map or in the table, to read it swap by swap. **Untangled** pulls all the chains out of the city and straight.
3. Flip chains between old and new. The map, the four figures and the average wait follow your blend.
4. Set your own limits, and press **Best blend** for the best mix within them.
5. Press **Export** for the blended plan as CSV, and for an HTML report with instructive examples. The page suggests those, and you can change them and add notes.

Press `?` for the keys.

When you open another moment, the one that you leave stays in the menu with its decisions, limits and notes, until you choose **Forget** there. The menu counts them, as in "0 accepted, 0 notes, 1 limit", and only mentions limits if there are any. An invented moment that you haven't touched isn't kept. Sheets that you've edited are a new moment, with no decisions or limits yet, and the earlier version keeps its own. If you leave the name alone, the new one gets " (edited)" after it, once. Sheets that only differ in layout, such as a blank line, are the same moment.

A moment that's open or in the menu has its own name however you reach it, even if you leave the name blank in Load plans. Typing a different name there renames it, and one Undo takes that back, along with the opening.

**Keep it** takes back a Forget, with the moment's decisions, examples, notes, limits and name, and shows them at once if you've opened it again. If you've done new work on it since, that stays, and the page says that the earlier work can't come back. A change that you've taken back isn't new work, but Keep it then clears Undo. A name that you've typed since stays, and doesn't stop the work from coming back.

The browser has room for about 5 MB. For as long as a reload would show something other than what you see, the page shows **Not saved**. That's under the top bar, or in the right margin where the page scrolls, and it can't be dismissed. Every change tries again to save, and so does Forget.

However little room is left, and whatever reloads and other tabs there are, a moment opens with its latest saved work, and that's only dropped by Forget:

- If there's no room to keep the moment that you're leaving, by the menu, Load plans, Undo or Redo, the page stays on it, says so, and points to Forget. Forget and Export still work. Load plans keeps its draft, and **Keep draft** puts that aside while you make room.
- If there's room for the moment that you leave but not for the next, the next opens unsaved. A reload then opens the one that you left, or else Weekday morning.
- A tab never writes over what another has saved since on the same moment. If it has no change of its own, it shows the newer work. Otherwise it stays on the moment, unsaved, and says why if you try to leave. It can still export, and saves again after a reload.
- Any save by another tab clears Undo.

A moment is three CSV sheets: the city, and then each plan.

    kind,name,x,y,seconds         rider,driver
    rider,Ana,0,0,60              Ana,Car 1
    driver,Car 1,5,0,0

`x` and `y` count blocks, from 0 to 99. `seconds` is how long a rider has waited, or how long until a driver is free, up to 7200. A blank is 0. The `seconds` column can be left out, but only from a sheet that has no data besides the other four. A city may have 500 riders and 500 drivers.

A name has up to 40 characters, so a UUID fits. The maps, in the city, on the cards and in the report, shorten one of over 14 to its first six, "…" and its last six. Names are compared exactly, so "Car 1" and "car 1" are two drivers. The exported CSV is meant for a spreadsheet, so a name that could run as a formula gets a mark, as in `'@ana`. It leaves `007` unmarked.

A plan that uses a rider or a driver twice is refused. A plan needn't list every rider, and one who is missing or has a blank driver has no car. A sheet that's cut short could hide a stranding, so Load plans warns of the riders who are missing, as in "Not listed, so no car: Ben, Cy". It names the first five in the city's order and counts the rest, and the plan can still be loaded.

## How the figures are worked out

- A block is 200 m and takes 30 s. A wait is the time so far, plus the time until the driver is free, plus the drive. Empty driving is that drive.
- A change in waiting is summed over the riders who have a car in both plans. A rider who only gets one in the new plan is counted as newly served, and not as a longer wait.
- A chain *strands* a rider who has a car in the old plan and none in the new, even if it serves someone else instead. Its waiting is shown as "Not a saving", and each rider's own waits are still listed.
- Stranding chains add delays, never savings. If such a chain's change in waiting is above zero, it's added to the blend's, and the chain's summary gives it. Otherwise the chain adds nothing and has no figure. This goes chain by chain, so one's saving can't cancel another's delay.
- An extra pickup that strands nobody is an easy win, whatever it costs the other riders.
- A chain's *worst delay* is the most that any of its riders waits longer than in the old plan, or "None". If it strands a rider it's "Stranded", which is worse than any figure. Newly served riders don't count. The blend's is the worst of its chains', and a tie goes to the rider who is first in the city's order.

## The average wait

"Average wait 3 min 43 s → 3 min 25 s" goes from the old plan to the blend on the scoreboard, for the whole city. In a chain's panel it goes from the old plan to the new, for that chain's riders, whether the chain is accepted or not. The report has the same, for the blend and for each example.

- The riders who count are those whom the old plan serves, even if their car doesn't change. A newly served rider is left out of both figures. Where nobody counts, there's no average.
- Each figure is rounded to the nearest second, with a half going up. The second is green if it's lower and red if it's higher, and plain if the two read the same.
- A stranded rider counts too, and that wait has no end. So a chain or a blend that strands someone has no second figure, and reads "Average wait 3 min 43 s → Stranded", in red. Leaving that rider out, or counting them as 0 s, could make a stranding look like a saving.

The scoreboard keeps its height, so that a flip doesn't move the map. A long figure is set smaller, and a long name or warning scrolls in its own box.

## Limits, and the best blend

Each limit is blank at first, for none, and equal to a limit is within it.

| Limit | Entry | What's over it |
|-|-|-|
| Longest delay | Whole seconds, 0 to 7200 | A chain whose worst delay is greater |
| Longest wait | The same | A chain with a rider who waits longer than this, and also longer than in the old plan |
| Extra empty driving | Km with at most one decimal, 0 to 1000 | A blend whose whole change is greater, so one chain's saving can pay for another |

A newly served rider breaks neither limit on time, and a stranded one breaks both. With neither of those set, a stranding chain isn't over.

An entry counts when you press Enter or leave its field. It's digits, with a point before any decimal. Anything else is refused beside the field, which goes back to the earlier limit. Changing a limit flips nothing, and is a step of Undo. Limits are saved with their moment, and work from before there were limits opens with none.

A chain that's over is marked in the table, and its panel names the riders and the limit. It can still be accepted, and the scoreboard, Export and the report then warn, as in "Over your limits: A, F; empty driving by 0.6 km". The report also states the limits and the blend's worst delay.

**Best blend** replaces your decisions in one step of Undo, and keeps your notes and examples. Among all mixes that strand nobody and keep your limits, it takes the one with the most riders served, then the least waiting, the least empty driving, the fewest chains, and the earliest chains, so that A and D beat B and C. All old always qualifies, and the page says so when nothing beats it. The answer is exact, and comes within two seconds.

## What may trip you up

- A refused file leaves the earlier sheet in its box, ready to load.
- A plan's row with no comma counts as a rider with no car, with no warning.
- Sheets that wait in Load plans are replaced once another moment is opened.
- With the browser's storage blocked, a moment with work in it can't be left except by a reload, which loses that work.
- A click on a pin can open another chain whose route passes over it. The table always opens the chain that it names.

## The rules, and what holds them

The proofs cover what's worked out from a city and its two plans, and what each kind of save should store. Reading your sheets, showing the answers on the page or in a download, and the use of the browser's storage are only tested. So are wording and colors, except where a rule below names them.

A proof says that an answer is right, and not that one always comes. Untangling is also proved to finish, and untangling and blending never to crash. The files named below are in site/src.

**Any mix of accepted chains gives each driver at most one rider, and each rider at most one driver.** This is proved in plan, chains, promises and blended:

- The blend follows the new plan on the accepted chains, and the old plan everywhere else.
- The exported plan has one line for each rider, with that blend's driver, wait and empty drive. No rider's or driver's name is on two lines.

**Every difference is in exactly one chain.** This is proved in chains, study and promises:

- A rider whose driver changes is in one chain, any other rider is in none, and the list of chains leaves none out.
- Each rider in a chain hands their old driver to the next, and no driver passes between chains.

**A chain that strands a rider is never presented as a saving in waiting time.** This much of it is proved, in effect, averages, words, story, lessons, scores and blended:

- A chain's verdict is "Strands a rider" exactly when it does, and its waiting is then worded "Not a saving". Its summary names the rider, says that it's not a saving, and gives the other riders' total waiting only if that goes up.
- It's never among the easy wins. Its title can only be "Strands a rider", "A false economy" or "The longest ripple", and the line beside the title says that it's not a saving.
- If its other riders wait longer in all, that's added to the blend's change in waiting. Otherwise it adds nothing. So accepting it never lowers that figure, whatever else is accepted.
- When it's accepted, the scoreboard has the "stranded" badge with the right count and the note "Stranding chains add delays, never savings", and marks neither waiting nor empty driving as good. That holds however many riders are newly served. Any other blend has no such badge or note.
- Its average wait has "Stranded", marked as bad, in place of a second figure. So does that of any blend that accepts it.
- The export's warning is there exactly when the blend strands someone, and counts and names them all.

**The figures are worked out as described above.** This is proved in effect and totals, for each chain's changes and verdict, which chains are easy wins, and the blend's totals, in which no chain counts twice. The scoreboard's riders with a car and change in waiting are proved as they're written, too. That its empty driving is the proved total, rightly written, is only tested.

**Best blend strands nobody and keeps every limit, and no other mix that does so beats it.** This is proved in best and knapsack, for all five steps of the ranking. The claim judges each mix by what its blended plan does, rider by rider. That it finishes, and how soon, is only tested.

**A blend has the warning exactly when it breaks a limit.** This is proved in breaches. So is which chains are over, which riders put them over, and how far over the driving is. What the warning then says is only tested.

**The worst delay** of a chain and of a blend is proved in delays, with whose it is and how ties go. The scoreboard's figure and name are proved to be the blend's.

**The average wait** of a chain and of a blend is proved in averages and words: who counts, when there's none, the rounding, and how each figure is written and colored. The scoreboard's average is proved to be the blend's. That a chain's panel and the report show the right one is only tested.

**Each suggested example's title fits its chain.** For one, "One rider pays for the rest" is proved to go only to a chain in which just one rider waits longer. That's proved in lessons, for the suggestions that the page lists. It's only tested that any are found, that Export and the report use the same titles, and that a chain is the *biggest* saving or the *longest* ripple.

**Your latest saved work on a moment is only dropped by Forget.** This much of it is proved, in kept and shelf: what's to be stored when a moment is saved, left or forgotten has every other moment's latest work and name unchanged, even if only the first of its two writes fits. A saved or left moment then has just that work, and a forgotten one has none. An invented moment that hasn't been touched may be left out. That the page stores this, and never saves an older version of the same moment, is only tested.

**Checked whenever a moment is opened:** no two riders or two drivers share a name, no name is blank, and both plans use only the city's riders and drivers. The sheet reader refuses a sheet that would break these, which is proved for the plans and tested for the names.

**Only tested:**

- That the views and the report show what they're given, for the right chain and blend, and that the table sorts stranding chains last. The tests read them back for three towns that were worked out by hand, in helpers.tests. One is short of cars, and the scoreboard is read for all 32 of its blends. The report is also tested on generated moments.
- That the table sorts by worst delay and marks the right chains, and that the page and the report show the warning. These are read back for a fourth town, and the report's warning for generated moments too.
- That the page and the report show the same averages, for the blend and for each chain, and that the scoreboard's follows flips, the buttons, Undo and a reload.
- That a flip doesn't move the map, at eight widths from 320 to 1555 pixels, in one font.
- The menu's count of limits.
- What a limit's field accepts, that limits stay with their moment and follow Undo, and that earlier work opens whole.
- That Best blend comes in time. Its work is the number of chains times the blocks of driving that it could spend or save. `stet profile site/src/best.tests --only hardest` times about the most that a moment can have, which took under a second on a 4-core Linux machine. It's worked out when a limit or the moment changes, and not at a flip.
- The sign that the table has more rows, the shortened names, and " (edited)".
- That a city and a plan say what their sheets say, and that the exported CSV has the proved lines, with the right word for each rider's outcome.
- That the page's list of accepted chains stays in order with no repeats, which "2 of 5 chains accepted" relies on. The page tests check it after every event.
- The text of every figure for empty driving, the letters and the steps. For a chain that strands nobody, its summary, the line beside its title and the name of its verdict. Which chain best shows each lesson.
- That a moment comes back with its decisions and notes, by the menu, by loading it again, or by Undo. Sheets that are still in the Load plans dialog aren't saved.
- That saved work survives a lack of room, reloads and a second tab. The tests fill Chromium's real storage to drawn levels, before each step of a session. The tabs take turns, since a browser has no lock for two saves within a few milliseconds.
- That "Not saved" shows whenever a change is unsaved, which is checked in both tabs after each of those steps. That it stays in view, covers no control and doesn't move the map is tested at five widths.
- That a kept moment's name only changes when you change it, in drawn sessions of picking, loading, Undo and Redo.
- What Keep it brings back, for each way of reaching the moment again and each kind of new work.
- The warning of riders who aren't listed, and that the page fits a phone with the longest names. The report's layout has only been looked at.
- The drawings and the two invented methods.
- That "Strands a rider" and "Not a saving" are red on the page, and "Not a saving" in the report. A test can't see a drawn color, so style.tests reads their classes' rules from the style sheets. It would miss a rule that recolored them by another selector.

## The code

| In site/src | Files |
|-|-|
| The rules | city, plan, chains, study, effect, totals, averages, delays, limits, breaches, and best with knapsack |
| Only for proofs | promises, measures, and proofs/ |
| Words | words, story, lessons, scores |
| In and out | sheets, blended, report, work, shelf, kept, draft, and invent with dispatch |
| Geometry | strand, geometry, drawing, labels, board |
| State | session, saving, picture, commands |
| Views | app, and the rest |

The page uses Stet's look, data_table, zoomable, code_view, uploads, icons, dialog, menus, toasts, shortcuts and undo. These parts were left:

- **storage.slot,** since a slot whose save has failed holds a value that isn't saved, and stops following other tabs.
- **tabs,** since "In the city" and "Untangled" are one picture that moves, and not two panels.
- **panes,** since the layout has to stack on a phone and nothing needs resizing.
- **tooltips,** since the help sheet has the explanations, and a pin on the map only needs its SVG title.
- **data_table, in the report,** which is a file with no script.
