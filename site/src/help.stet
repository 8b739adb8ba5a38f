// The rules, as the player reads them.
import widgets/dialog
import widgets/shortcuts
import ./keys
import ./rules/district { Kind }
import ./rules/game { sail_cost }
import ./tray { Portrait }
import ./wording

pub view Help(on.close) {
  <dialog.Dialog class="help" aria-label="How to play" on.close={on.close()}>
    <h2 tabindex="-1" autofocus>"How to play"</h2>
    <p>
      "Farms feed homes, homes grind lenses, and observatories use them to chart stars. Each needs a different band, and the bands never stay still."
    </p>
    <ul class="cast">
      for kind in Kind.all {
        <li>
          <Portrait kind={kind}/><p><strong>"{kind.label}. "</strong>{wording.purpose(kind)}</p>
        </li>
      }
    </ul>
    <h3>"Each turn"</h3>
    <ol>
      <li>
        <strong>"The bands slide. "</strong>
        "Each goes its own number of tiles, and whatever leaves one edge comes back at the other."
      </li>
      <li>
        <strong>"The storm blows. "</strong>
        "Districts side by side make a raft. If a raft of one or two, or one with a sail, stops on any of the storm's four tiles, it's thrown into the storm's other band, so long as there's room for all of it."
      </li>
      <li>
        <strong>"Goods cross. "</strong>
        "They go between neighbors on a raft, and between bands wherever two doors have stopped face to face. They go from their maker, through any docks, to their user, and never back. Each crate goes to whoever has least of that good. Districts of one kind share with each other."
      </li>
      <li>
        <strong>"The districts work. "</strong>
        "One that's in the wrong climate is idle, but its goods cross as usual."
      </li>
    </ol>
    <p>
      "There's no luck in it. Point at a tile, or tap it once, to see what would come of mooring there. Click, tap again or press Enter to moor."
    </p>
    <h3>"Sails"</h3>
    <p>
      "A raft of three or more is too heavy for the storm, but you can buy it one throw. Pick any of its districts while it's in reach, and hoist a sail for {sail_cost} coins. When any part of the raft stops on the storm, it's thrown in one piece, if there's room."
    </p>
    <p>
      "A throw uses up every sail on the raft, even a raft of one or two. Until then a sail stays with its district, which can have only one. It can't be taken down, and salvage gives nothing back for it."
    </p>
    <h3>"Looking ahead"</h3>
    <p>
      "Choose a turn on the timeline, or step with [ and ], to see the sky as it would be if you only passed. Stars on the timeline are the turns that would chart one, and the two bars are the limits for gold and silver. A tag on a door is what crosses between bands on that turn. Looking is free, and changes nothing."
    </p>
    <p>
      "You can build from there. Point at a tile, and the district is moored today, with today's coins, on the tile that its band will carry there. The side panel warns you if the storm would throw it on the way. Pick a district to turn it, salvage it or hoist its sail today, or choose a line of its forecast to see that turn."
    </p>
    <p>"Back to now returns to today, and so does Escape when nothing is aimed at or picked."</p>
    <h3 class="wide-only">"Keys"</h3>
    <shortcuts.Sheet class="wide-only" commands={keys.commands}/>
    <footer><button class="primary" on.click={on.close()}>"Back to the clouds"</button></footer>
  </dialog.Dialog>
}
