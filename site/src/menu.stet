// The dialog with the rules, the keys, and the ways out of a round.
import icons { Icon }
import widgets/dialog
import widgets/shortcuts
import ./game
import ./keys
import ./leaving
import ./sound

pub view MenuButton() {
  <button class="ghost icon menu-button" aria-label="Help and options" on.click={game.open_menu()}>
    <Icon name={icons.menu}/>
  </button>
  if game.is_menu_open { <Menu/> }
}

view Menu() {
  <dialog.Dialog aria-label="How to play" class="menu" on.close={game.close_menu()}>
    <h2 tabindex="-1" autofocus>"How to play"</h2>
    <ul>
      <li>
        "Stand on each of the three towers with a gold pin, in any order, in as few ticks as you can."
      </li>
      <li>
        "A ship or a tower is in reach while its middle is inside the circle around you. "
        "A step goes to the one that's outlined in white, and takes a tick. "
        "Its row in the list says “Step”, and a press on that steps there too."
      </li>
      <li>
        "Mark a ship, on the map or in the list, to see its loop. "
        "It gets the outline once it's in reach, and Skip runs the clock on to it."
      </li>
      <li>"Pausing costs nothing. Skip and step while paused to play in turns."</li>
      <li>
        "Planning costs nothing either. List ships and towers to see when you'd reach each, "
        "and they're then marked for you in turn."
      </li>
    </ul>
    if game.is_planning {
      <shortcuts.Sheet commands={keys.planner_commands}/>
    } else {
      <shortcuts.Sheet commands={keys.commands}/>
    }
    <footer>
      <label>
        <input
          type="checkbox"
          role="switch"
          checked={sound.is_on}
          on.change={sound.set_on(checked)}
        />
        "Sound"
      </label>
      if game.phase == :playing {
        <button on.click={leaving.start_over(as_race: game.is_racing)}>"Start over"</button>
      }
      <button on.click={leaving.leave_for_new_city()}>"New city"</button>
      <button class="primary" on.click={game.close_menu()}>"Close"</button>
    </footer>
  </dialog.Dialog>
}
