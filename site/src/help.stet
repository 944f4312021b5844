import widgets/dialog
import widgets/shortcuts
import ./city { meters_per_block, seconds_per_block }
import ./commands { close_help, commands }

pub view Help() {
  <dialog.Dialog class="help" aria-label="How it works" on.close={close_help()}>
    // Otherwise Close gets the focus, and the sheet opens at its end.
    <h2 tabindex="-1" autofocus>"How it works"</h2>
    <p>
      <b>"A wait"</b>
      " is the time that a rider has waited so far, plus the time until their driver is free, plus the drive."
      " A block is {meters_per_block} m, and takes {seconds_per_block} s."
    </p>
    <p>
      <b>"A stranded rider"</b>
      " has a car in the old plan and none in the new. Leaving out their wait would make the total look better,"
      " so their chain is never a saving. Stranding chains add delays, never savings:"
      " each counts in the blend’s waiting only if its other riders wait longer in all."
    </p>
    <p>
      <b>"The average wait"</b>
      " counts the riders whom the old plan serves, in the whole city or in one chain."
      " A newly served rider is left out of both figures, so that an extra pickup doesn’t look like a delay."
      " A stranded rider’s wait has no end, so the second figure is then “Stranded”."
    </p>
    <p>
      <b>"The worst delay"</b>
      " of a chain or a blend is the most that any of its riders waits longer than in the old plan."
      " “Stranded” is worse than any figure, and newly served riders don’t count."
    </p>
    <p>
      <b>"Your limits"</b>
      " are saved with the moment, and follow Undo and Redo."
      " A blank is no limit, and equal to a limit is within it."
      " A chain is over the longest delay if its worst delay is greater, and over the longest wait if a rider waits longer than that, and also longer than in the old plan."
      " A newly served rider breaks neither, and a stranded one breaks both."
      " Extra empty driving caps the whole blend’s change, so one chain’s saving can pay for another."
      " Changing a limit flips nothing. A chain that’s over is marked, and you can still accept it."
      " The scoreboard, Export and the report warn of a blend that breaks a limit."
    </p>
    <p>
      <b>"Easy wins"</b>
      " are the chains that give one more rider a car, or that improve waiting or empty driving and worsen neither."
      " None of them strands anyone."
    </p>
    <p>
      <b>"Best blend"</b>
      " replaces your decisions with the best of all the mixes that strand nobody and keep your limits."
      " That’s the one with the most riders served, then the least waiting, the least empty driving, the fewest chains and the earliest."
      " Your notes and examples stay, and one Undo takes it back."
    </p>
    <p>
      <b>"In the invented moments,"</b>
      " the old method gives the nearest car to whoever has waited longest."
      " The new one matches everyone at once by estimated arrival, and gives up on a rider who would cost too much."
    </p>
    <shortcuts.Sheet commands={commands}/>
    <footer><button on.click={close_help()}>"Close"</button></footer>
  </dialog.Dialog>
}
