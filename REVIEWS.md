# Reviews

## 2027-01-09, of 4463e68

Three bugs, all in keeping work. I found no wrong figure, chain or blend.

### What I tried

All but the names was done on the released page, in Chromium.

- 45 random moments of up to 10 riders, with ties, strandings, odd names and limits, against a separate model that tries every mix. The totals, the averages on the page and in the report, the limits warning, Best blend and the CSV all agreed.
- 150,000 random pairs of names made of quotes, separators and formula signs. Those that load are read back the same once they're saved.
- Presets at 32 widths from 320 to 2560 pixels, on four moments of up to 500 riders. The map never moved, and the page never scrolled sideways. The ticket's case 7 is right.
- A full menu of 250 large moments, where opening, switching and forgetting each took about a second or less.
- Odd entries for limits, keys pressed in dialogs and menus, loading sheets twice, Forget, Undo, reloads, and two tabs with little room.

### Bugs

**1. A tab whose save failed erases the decisions and notes that another tab has saved since.**

1. In tab 1, load three moments: Spare and Big, each of 100 riders and 200 cars, and then Small, of one rider. Pick Big from the menu, and then Small.
2. Fill the browser's storage until about 2,000 characters are free, and pick Big. It opens, and the page says that it couldn't be saved.
3. Open tab 2, which shows Small. Forget Spare, and pick Big. Accept chain A, write it a note, and pick Small. The decision and the note are now in storage.
4. In tab 1, pick Quiet night.

*Right:* Big keeps its decision and note. README.md says "A tab whose save has failed never writes over what another tab has saved since", and that only Forget drops saved work.

*Seen:* tab 1 opens Quiet night with no warning. The decision and the note are gone from storage, and after a reload the menu says "Big, 0 accepted, 0 notes".

**2. "Keep it" doesn't keep an invented moment's work, once that moment has been opened again.**

1. In Weekday morning, accept chain A, write it a note, and set a longest delay of 60.
2. Pick Quiet night, and choose Forget Weekday morning.
3. Pick Weekday morning, which opens untouched. "Forgot Weekday morning" is still showing, so press its **Keep it**.

*Right:* the work comes back, as it does when step 3 is only Keep it, or the page says that it can't. The analyst has taken back the Forget.

*Seen:* the offer closes as if it had worked. The page still has no decision, note or limit, and the menu has no earlier work. Once another moment is picked, the work is gone from storage too. Pressing Undo twice straight away does bring it back, but nothing says so, and a reload ends that chance.

**3. Loading a saved moment's sheets again gives it the name of whichever moment is open.**

1. Load these under the name Monday, accept chain A, and write it a note.

       kind,name,x,y,seconds    rider,driver    rider,driver
       rider,Ana,0,0,0          Ana,C1          Ana,C2
       driver,C1,5,0,0
       driver,C2,1,0,0

2. Pick Quiet night. Load the same three sheets, and leave the name alone.

*Right:* it opens as Monday. README.md says that such sheets "are the same moment and keep their name", and gives " (edited)" only to a new moment.

*Seen:* Monday's decision and note open as "Quiet night (edited)". The menu has no Monday any more, even after Undo, so her work looks like a changed sample that's safe to forget. Likewise, editing one of Monday's sheets, loading it, and then editing it back leaves two moments called "Monday (edited)" and no Monday.

### For the owner to decide

I saw each of these. Most are deliberate, or are gaps that README.md names.

- **A stranding blend can be "Within your limits".** Ana is at 0,0 with C1 at 1,0, and Ben is at 9,9 with C2 at 99,99. The new plan drops Ben. With only extra empty driving of 0, All new says "Within your limits", under "1 stranded".
- **A stranding leaves no second average.** The ticket left this open. One stranded rider hides the figure for the whole city, as All new does in Weekday morning.
- **A draft in Load plans can go without warning.** Type in a sheet, press Escape, pick another moment, and open Load plans. The draft has been replaced, and going back to the first moment doesn't restore it.
- **A driver called `007` is exported unmarked,** so a spreadsheet is likely to show 7. I didn't try a spreadsheet.
- **On a phone, Forget's list hides the count of limits.** At 390 pixels, the entry for "Weekday morning (edited)" runs 43 pixels off the screen, which hides the limit in "0 accepted, 0 notes, 1 limit". That's the look that the ticket meant to end. The list does scroll sideways. With a name of 36 characters, the main menu cuts the count off too.
- **In a 1050 x 620 window the city is drawn about 100 pixels high,** since the scoreboard, the limits and the legend take the rest.

## 2027-01-09, a second look, of b31d7fc

Two more bugs, both in keeping work. The code hasn't changed since the review above, so its three stand. Again I found no wrong figure, chain or sentence.

### What I tried

I looked where that review didn't, all on the released page in Chromium.

- 60 random moments of up to 17 riders, against a separate model. The steps, summaries, endings and pins of all 139 chains agreed, as did the biggest saving, the longest ripple and the report's titles.
- 30 odd files through Open file, with byte-order marks, other encodings and line ends, odd numbers, open quotes, cut ends and the same content twice. Each was read rightly, or refused with a reason.
- Five moments of 250 or 500 riders, from one loop to 500 chains. Each loaded in about 3 s or less, and Best blend came in time. All rows of a table of 250 chains could be reached at seven window sizes.
- Clicks on the map, touch on an emulated phone, where the keys leave the focus, a limit that's typed and then clicked away from, and notes with odd characters or an input method.
- Back to a cached page after another tab had saved, blocked storage, one tab with almost no room, and 1,200 random steps in two tabs, with no panic.

### Bugs

**1. With storage nearly full, a reload opens an older version of a moment, which then erases the saved one.** This takes only one tab.

1. In Weekday morning, give chain A a note of 200 characters. Pick Quiet night, and then Weekday morning.
2. Fill the browser's storage until about 20 characters are free.
3. Clear the note, paste one of 300 characters, and accept chain B. The page says that it couldn't save.
4. Pick Rainy rush hour, which opens unsaved. The menu says "Weekday morning, 1 accepted, 1 note", and both are now in storage.
5. Reload, and pick Quiet night.

*Right:* Weekday morning keeps its decision and note. The page only lets her leave a moment once it's kept, and README.md says that saved decisions and notes "are only dropped by Forget".

*Seen:* the reload opens Weekday morning with no decision, no note and no warning, and the menu doesn't list the saved version. After Quiet night is picked, that's gone from storage too, the menu says "0 accepted, 0 notes", and Undo doesn't bring it back. In a loaded moment of 200 chains, Easy wins, All old and All new in place of the two notes and the clearing lost all 200 decisions in the same way.

**2. Picking an invented moment takes away the name that the analyst gave it.** This is like bug 3 above, but by the menu.

1. In Weekday morning, press Load plans, change only the name to "For Tuesday’s meeting", and press Untangle these. Accept chain B.
2. Pick Quiet night. The menu lists both "Weekday morning" and "For Tuesday’s meeting".
3. Pick Weekday morning, and press Undo.

*Right:* "For Tuesday’s meeting" is still in the menu. README.md says that a moment stays there until she chooses Forget, and that the same sheets keep their name.

*Seen:* her work opens as "Weekday morning", as if it were the plain sample, and "For Tuesday’s meeting" is gone from the menu. After Undo, the work is still listed as "Weekday morning".

### For the owner to decide

I saw each of these.

- **One Dismiss silences the failed saves that follow.** With storage full, flip a chain and dismiss "Your changes couldn't be saved". A further flip, a note and a limit then get no notice, and a reload loses them all without asking. README.md says that "the page says so if a save fails".
- **A refused file leaves the last plan ready to load.** Open a UTF-16 file as the new plan. Under "new.csv isn’t UTF-8 text", the box still passes with "Serves 26 of 28", and Untangle these loads the earlier plan under whatever name she types.
- **With site data blocked, one flip shuts her in a moment.** The menu, Load plans and Undo won't leave a moment that has her work or her sheets. The page blames a lack of room, and doesn't offer to leave without saving or say that a reload would.
- **A plan that's cut short just after its last rider's name gets no warning.** A row with no comma counts as a blank driver, so the rider has no car and isn't among the "Not listed". Only "Serves 1 of 2" shows it.
- **A click on a pin can open another chain,** whose route passes over it. On the first screen, Vik is in chain C, and a click on Vik opens E. That's so for 10 of about 200 pins in the three larger invented moments.
- **Riders and cars that are both numbered can't be told apart in the steps,** which read "2 takes 1 from 1."
