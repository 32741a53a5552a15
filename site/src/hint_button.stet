// The Hint button, which keeps a hint in view. It scrolls to the hint's first ring and its letters,
// and hint_button.css brings the button along. Otherwise the sheet stays still (stillness.stet).
import icons { Icon }
import page
import ./tracing

// board.stet and hunt.stet put these on the parts to scroll to, and hint_button.css names them too.
pub const first_ring_id = "first-ring"
pub const remark_id = "remark"

pub view HintButton() {
  <button class="onward" class.pinned={tracing.remark.answers_hint} on.click={show_hint()}>
    <Icon name={icons.lightbulb}/>"Hint"
  </button>
}

action show_hint() {
  restart if running

  tracing.give_hint()
  await next_draw()
  for id in [first_ring_id, remark_id] {
    if is_out_of_view(id) { Window.scroll_into_view(id) }
  }
}

fn is_out_of_view(id: Str) -> Bool {
  page.rect("#{id}") is some(box) and (box.y < 0.0 or box.y + box.height > F64(Window.size().1))
}
