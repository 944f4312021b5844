# Reviews

## 2027-01-09, of 4463e68

Three bugs, all in keeping work. I found no wrong figure, chain or blend.

### What I tried

All but the names was done on the released page, in Chromium.

- 45 random moments of up to 10 riders, with ties, strandings, odd names and limits, against a separate model that tries every mix. The totals, the averages on the page and in the report, the limits warning, Best blend and the CSV all agreed.
- 150,000 random pairs of names made of quotes, separators and formula signs. Those that load are read back the same once they're saved.
- Presets at 32 widths from 320 to 2560 pixels, on four moments of up to 500 riders. The map never moved, and the page never scrolled sideways. The ticket's case 7 is right.
- A full menu of 250 large moments, where opening, switching and forgetting each took about a second or less.
- Odd entries for limits, keys pressed in dialogs and menus, loading sheets twice, Forget, Undo, reloads, and two tabs with little room.

### Bugs

**1. A tab whose save failed erases the decisions and notes that another tab has saved since.**

1. In tab 1, load three moments: Spare and Big, each of 100 riders and 200 cars, and then Small, of one rider. Pick Big from the menu, and then Small.
2. Fill the browser's storage until about 2,000 characters are free, and pick Big. It opens, and the page says that it couldn't be saved.
3. Open tab 2, which shows Small. Forget Spare, and pick Big. Accept chain A, write it a note, and pick Small. The decision and the note are now in storage.
4. In tab 1, pick Quiet night.

*Right:* Big keeps its decision and note. README.md says "A tab whose save has failed never writes over what another tab has saved since", and that only Forget drops saved work.

*Seen:* tab 1 opens Quiet night with no warning. The decision and the note are gone from storage, and after a reload the menu says "Big, 0 accepted, 0 notes".

**2. "Keep it" doesn't keep an invented moment's work, once that moment has been opened again.**

1. In Weekday morning, accept chain A, write it a note, and set a longest delay of 60.
2. Pick Quiet night, and choose Forget Weekday morning.
3. Pick Weekday morning, which opens untouched. "Forgot Weekday morning" is still showing, so press its **Keep it**.

*Right:* the work comes back, as it does when step 3 is only Keep it, or the page says that it can't. The analyst has taken back the Forget.

*Seen:* the offer closes as if it had worked. The page still has no decision, note or limit, and the menu has no earlier work. Once another moment is picked, the work is gone from storage too. Pressing Undo twice straight away does bring it back, but nothing says so, and a reload ends that chance.

**3. Loading a saved moment's sheets again gives it the name of whichever moment is open.**

1. Load these under the name Monday, accept chain A, and write it a note.

       kind,name,x,y,seconds    rider,driver    rider,driver
       rider,Ana,0,0,0          Ana,C1          Ana,C2
       driver,C1,5,0,0
       driver,C2,1,0,0

2. Pick Quiet night. Load the same three sheets, and leave the name alone.

*Right:* it opens as Monday. README.md says that such sheets "are the same moment and keep their name", and gives " (edited)" only to a new moment.

*Seen:* Monday's decision and note open as "Quiet night (edited)". The menu has no Monday any more, even after Undo, so her work looks like a changed sample that's safe to forget. Likewise, editing one of Monday's sheets, loading it, and then editing it back leaves two moments called "Monday (edited)" and no Monday.

### For the owner to decide

I saw each of these. Most are deliberate, or are gaps that README.md names.

- **A stranding blend can be "Within your limits".** Ana is at 0,0 with C1 at 1,0, and Ben is at 9,9 with C2 at 99,99. The new plan drops Ben. With only extra empty driving of 0, All new says "Within your limits", under "1 stranded".
- **A stranding leaves no second average.** The ticket left this open. One stranded rider hides the figure for the whole city, as All new does in Weekday morning.
- **A draft in Load plans can go without warning.** Type in a sheet, press Escape, pick another moment, and open Load plans. The draft has been replaced, and going back to the first moment doesn't restore it.
- **A driver called `007` is exported unmarked,** so a spreadsheet is likely to show 7. I didn't try a spreadsheet.
- **On a phone, Forget's list hides the count of limits.** At 390 pixels, the entry for "Weekday morning (edited)" runs 43 pixels off the screen, which hides the limit in "0 accepted, 0 notes, 1 limit". That's the look that the ticket meant to end. The list does scroll sideways. With a name of 36 characters, the main menu cuts the count off too.
- **In a 1050 x 620 window the city is drawn about 100 pixels high,** since the scoreboard, the limits and the legend take the rest.
