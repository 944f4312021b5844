# Two Dispatch Plans Untangled

A web page that shows why a new dispatch method sends different cars. It takes two assignments of drivers to the same riders, at one moment in a grid city, and follows their differences into *chains*, where one driver's reassignment displaces the next. Each chain can be accepted or rejected whole. There's no server, and your work stays in the browser.

It's written in Stet, whose pages are experimental. It has only been tried in Chromium.

    stet run --watch    # serves it at http://127.0.0.1:8080
    stet prove          # proves the claims
    stet test           # runs the tests, some of them in Chromium
    stet release        # writes the site to site/dist

## Using it

1. Pick an invented moment from the menu, or press **Load plans** for your own.
2. Select a chain on the map or in the table, to read it swap by swap. **Untangled** pulls all the chains out of the city and straight.
3. Flip chains between old and new. The map and the three figures follow your blend.
4. Press **Export** for the blended plan as CSV, and for an HTML report with instructive examples. The page suggests those, and you can change them and add notes.

Press `?` for the keys.

A moment is three CSV sheets: the city, and then each plan.

    kind,name,x,y,seconds         rider,driver
    rider,Ana,0,0,60              Ana,Car 1
    driver,Car 1,5,0,0

`x` and `y` count blocks, from 0 to 99. `seconds` is how long a rider has waited, or how long until a driver is free, up to 7200. A city may have 500 riders and 500 drivers. A rider who is blank or missing in a plan has no car, and a plan that uses a rider or a driver twice is refused.

## How the figures are worked out

- A block is 200 m and takes 30 s. A wait is the time so far, plus the time until the driver is free, plus the drive. Empty driving is that drive.
- A change in waiting is summed over the riders who have a car in both plans. A rider who only gets one in the new plan is counted as newly served, and not as a longer wait.
- A chain *strands* a rider who has a car in the old plan and none in the new, even if it serves someone else instead. Such a chain has no figure for waiting, and adds nothing to the blend's, whether its other riders gain or lose. Each rider's own waits are still listed.

## The rules, and what holds them

These are proved for all plans, in site/src/plan.stet and chains.stet:

- **Any mix of accepted chains gives each driver at most one rider, and each rider at most one driver.** The blend follows the new plan on the accepted chains, and the old plan everywhere else.
- **Every difference is in exactly one chain,** and a rider whose driver doesn't change is in none. Each rider in a chain hands their old driver to the next, and no driver passes between chains. Untangling always ends, and never panics.

The third rule is that **a chain that strands a rider is never presented as a saving in waiting time.** This much of it is proved, in effect.stet, totals.stet, words.stet, story.stet and lessons.stet:

- A chain has no figure for waiting exactly when it strands a rider. Its verdict is then "Strands a rider", its waiting is worded "Not a saving", and its summary is the warning about stranding.
- It's never among the easy wins, and never suggested as the biggest saving.
- It adds nothing to the blend's change in waiting, and a blend that accepts it has neither change marked as good.

That the page and the report show those words and colors is only tested. So are the arithmetic of waits and distances, the other verdicts and suggestions, the wording of the steps, reading and writing CSV, the drawings, the two invented methods, saving and Undo. The page tests read their figures back from a small town that was worked out by hand, in site/src/helpers.tests.

## The code

| In site/src | Files |
|-|-|
| The rules | city, plan, chains, study, effect, totals |
| Words | words, story, lessons |
| In and out | sheets, blended, report, work, and invent with dispatch |
| Geometry | strand, geometry, drawing, labels, board |
| State | session, picture, commands |
| Views | app, and the rest |

The page uses Stet's look, data_table, zoomable, code_view, uploads, icons, dialog, menus, toasts, shortcuts and undo. These parts were left:

- **tabs,** since "In the city" and "Untangled" are one picture that moves, and not two panels.
- **panes,** since the layout has to stack on a phone and nothing needs resizing.
- **tooltips,** since the help sheet has the explanations, and a pin on the map only needs its SVG title.
- **data_table, in the report,** which is a file with no script.
