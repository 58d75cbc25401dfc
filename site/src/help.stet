// How to play.
import widgets/dialog
import widgets/shortcuts
import ./commands { commands }
import ./rules/boat { greatest_tilt }

pub view Help(on.close) {
  <dialog.Dialog aria-label="How to play" class="help" on.close={on.close()}>
    <h2>"How to play"</h2>
    <p>
      "Point and click to puff. On a touch screen, drag to aim and then press Puff. The arrow keys "
      "and Space work too, with Shift for a finer aim. The wheel changes the size. A big puff is "
      "wider, and doesn't carry as far."
    </p>
    <p>
      "You can puff again while air is still on its way, once half a second has passed. The earlier "
      "air skips to the end of its trip first, and if that raises her, you keep the breath."
    </p>
    <ul>
      <li>
        <b>"Pockets "</b>"trap air until they're full, and then overflow at their highest open lip."
      </li>
      <li><b>"Shells "</b>"tip their whole load as soon as they're full."</li>
      <li>
        <b>"Pufferfish "</b>
        "close a lip while they're swollen, and change after every breath. Until one has changed, "
        "a gold tag marked “next” gives the room that your next puff will meet at its ledge, and "
        "points the way that it will spill."
      </li>
      <li>
        <b>"The boat "</b>
        "lifts once the water is still, if she has more air than load, and neither "
        "end has over {greatest_tilt} units more to spare than the other."
      </li>
      <li><b>"Pearls "</b>"for few breaths and for little air can be won on different dives."</li>
      <li>
        <b>"Hint "</b>
        "is free, and waits for still water. It gives the fewest breaths that can still raise her, "
        "or else how many to take back, which Go back then undoes. It tries every size of puff at "
        "aims on a grid, so a finer aim may do better."
      </li>
      <li>
        <b>"Show me "</b>
        "sets your aim and size for the next puff, and marks where it will land. A click or a tap "
        "on the mark aims as shown. The dive is then helped, and can win only the “Raise her” "
        "pearl. Undo leaves it helped, and Start over begins one that isn't."
      </li>
    </ul>
    <shortcuts.Sheet commands={commands}/>
    <button class="primary" on.click={on.close()}>"Dive in"</button>
  </dialog.Dialog>
}
