// The ways out of a round: another address, a new city or a fresh start. Those that would lose the
// player's journey ask first.
import browser
import router
import widgets/dialog
import ./choice
import ./game
import ./saves

task follow_address {
  restart on choice.number

  if game.city.number != choice.number { open_round() }
}

// A browser may keep the page alive while the player is on another site, and wake it at Back.
task reopen_on_waking {
  window.on_pageshow(event => if event.persisted { open_round() })
}

// A question about the round before mustn't be answered for this one.
fn open_round() {
  start_over.stop()
  leave_for_new_city.stop()
  game.open_round()
}

// After midnight the bare address leads to another city, so a reload of it would miss this round.
task pin_address {
  run while game.has_progress and not choice.is_in_address

  choice.put_in_address()
}

live loss_warning = if game.plan.is_empty() {
  "Your journey so far will be lost."
} else {
  "Your plan and your journey so far will be lost."
}

task guard_journey {
  run while game.is_at_risk
  restart on @loss_warning

  await router.ask_before_leaving("Leave this round? {@loss_warning}")
}

pub action leave_for_new_city() {
  skip if running

  if game.is_at_risk and not await confirm_loss("Leave this round?", accept: "Leave") { return }
  choice.go_to_new_city()
}

pub action start_over(as_race: Bool = false) {
  skip if running

  is_midway = game.has_progress and not game.is_delivered
  if is_midway and not await confirm_loss("Start this round over?", accept: "Start over") { return }
  saves.drop(game.city.number)
  game.start(as_race: as_race)
}

fn confirm_loss(question: Str, accept: Str) -> Bool {
  await dialog.confirm(question, detail: @loss_warning, accept: accept, is_destructive: true)
}
