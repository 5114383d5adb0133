// A deck's color and shape, beside its name.
import ./fleet
import ./sky { Deck }

pub view Swatch(deck: Deck) {
  <span
    class="swatch"
    class.tower={not fleet.is_ship(deck)}
    style.background-color={fleet.color_of(deck)}
  ></span>
}
