// Whose round is saved. Two tabs can have one city open, and they share its one save. So the clock
// saves only over this tab's own round, and only a move takes the save from another's.
import ./courier { Courier }
import ./saved_round { SavedRound }
import ./saves

// What there is to save. A round comes back with the planner closed, so it's saved as closing that
// would leave it.
pub fn progress_of(courier: Courier, is_planning: Bool, is_race: Bool) -> SavedRound? {
  if not is_planning { return SavedRound.of(courier, is_race) }
  var closed = courier
  closed.adopt_plan()
  SavedRound.of(closed, is_race)
}

// What this tab knows of one city's save.
pub type Autosave {
  city_number: Int,
  // Only a change from this is saved, or just opening a round would save it over another tab's.
  last_progress: SavedRound?,
  // The text that this tab last read or wrote, or none once it has heard that another tab has
  // replaced or dropped that. Any other text is another tab's round.
  own_text: Text?,
  pub readonly is_saved: Bool = true,
}

// The page has just opened the city's saved round, or found that there's none.
pub fn Autosave.new(city_number: Int, take progress: SavedRound?) -> Autosave {
  Autosave { city_number, last_progress: progress, own_text: saves.text_of(city_number) }
}

// Saves the round, even over another tab's.
pub fn Autosave.take_over(edit self, progress: SavedRound?) {
  latest = progress else return
  @last_progress = latest
  @is_saved = saves.save(@city_number, latest)
  @own_text = saves.text_of(@city_number)
}

// Saves any change to the round, unless the save is another tab's. This looks in the storage each
// time, since a tab that's frozen doesn't hear of others' saves.
pub fn Autosave.keep_up(edit self, progress: SavedRound?) {
  if progress == @last_progress { return }
  @last_progress = progress
  if saves.text_of(@city_number) is some(text) and text != @own_text {
    @is_saved = false
  } else if progress is none {
    // A plan was all that the round had, and it mustn't come back once it's been emptied.
    saves.drop(@city_number)
  } else {
    @take_over(progress)
  }
}

// Another tab may save over this round, or drop it. It goes on here, but leaving would now lose it.
pub fn Autosave.hear_other_tab(edit self, progress: SavedRound?) {
  // The other tab could later save the very text that this one did, and that would be its round.
  if saves.text_of(@city_number) != @own_text { @own_text = none }
  @is_saved = saves.read(@city_number) == progress
}
