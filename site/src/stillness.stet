// The sheet has to stay still while a word is traced and kept, or a finger would take the wrong
// cells. Four things could move it. stillness.css stops three: the word bar growing, the browser
// scrolling to follow something that tracing moves, and the page getting shorter. This file stops
// the fourth, which is a notice above the sheet going. Only hint_button.stet scrolls during a hunt.
import ./game

// Leaves a notice's room once it has gone, if it was showing when the hunt came on the screen. Draw
// this afresh at each stage.
pub view KeptRoom(notice: Str, is_showing: Bool) {
  var was_above_sheet = is_showing and game.stage == :unfolded

  if @was_above_sheet and not is_showing { <p class="kept-room">{notice}</p> }
}
