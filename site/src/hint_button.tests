// That a hint is always in view. What it gives away is tested in tracing.tests and hints.tests.
import test_tabs { BoundingBox, css }
import ./helpers { at }
import ./layout { Point }
import ./playing { shown }
import ./save_helpers { store_paper }
import ./screen_helpers { Screen, open_screen }

with test_tabs

// This stops as soon as all of the button is on the screen.
fn scroll_to_hint(screen: Screen) {
  button = screen.tab.bounding_box("Hint")
  screen.scroll_to(
    max(0.0, (screen.scrolled() + button.y + button.height - F64(screen.height)).ceil())
  )
}

// These are the remark, the button, and the first ring if there is one.
fn parts_of_hint(screen: Screen) -> List<BoundingBox> {
  parts: List<BoundingBox> = [
    screen.tab.bounding_box(css("#remark")), screen.tab.bounding_box("Hint"),
  ]
  if screen.tab.count(css(".hinted")) == 0 {
    parts
  } else {
    parts + [screen.tab.bounding_boxes(css(".hinted"))[0]]
  }
}

// Presses the button where it is, and expects the whole hint on the screen with nothing covered.
fn take_hint(screen: Screen) {
  button = screen.tab.bounding_box("Hint")
  expect screen.holds(button)
  screen.press(Point { x: button.x + button.width / 2.0, y: button.y + button.height / 2.0 })
  screen.lift()
  parts = parts_of_hint(screen)
  for i, part in parts {
    expect screen.holds(part) and not parts[..i].any(other => other.overlaps(part))
  }
}

test "on a short screen, each tap on Hint shows its letters and its ring with the button" {
  (width, height) = each((844, 390), (667, 375), (375, 553))
  screen = open_screen(width, height)
  scroll_to_hint(screen)
  for letters in ["S · ·", "S N ·", "S N O"] {
    take_hint(screen)
    expect shown(screen.tab, "#remark") == "Start from the green ring: {letters} · · · · · ·"
  }
}

test "a tap on the ring starts the word, and the button goes back to its row" {
  screen = open_screen(844, 390)
  tab = screen.tab
  scroll_to_hint(screen)
  take_hint(screen)
  button = tab.bounding_box("Hint")
  expect (button.y + button.height).round() == 390.0 and tab.bounding_box("Snip it out").y > 390.0

  ringed = screen.place_of(at(0, -8))
  screen.stroke(ringed, ringed)
  expect shown(tab, "#spelled") == "S" and tab.count(css(".hinted")) == 1
  expect tab.bounding_box("Hint").y == tab.bounding_box("Snip it out").y
  expect tab.bounding_box("Hint").y > 390.0
}

test "Hint doesn't move a page that shows it all already" {
  (width, height, top) = each((1280, 720, 0.0), (390, 664, 120.0), (820, 1100, 0.0))
  screen = open_screen(width, height)
  screen.scroll_to(top)
  places = [screen.tab.bounding_box(css("#sheet")), screen.tab.bounding_box("Hint")]
  for _ in 0..3 {
    take_hint(screen)
    expect [screen.tab.bounding_box(css("#sheet")), screen.tab.bounding_box("Hint")] == places
  }
}

// A hint starts at the tip of the first, and in the middle of the second. The last has no word.
const hint_wedges = ["snowflakewinterice", "_______ot_________", "__________________"]

test "on any screen, and from wherever the button is pressed, all of a hint is seen" {
  set_time_limit(240s)
  (width, height) =
    each((320, 454), (568, 320), (600, 800), (844, 390), (932, 430), (1280, 400), (1280, 720))
  screen = open_screen(width, height)
  for wedge in hint_wedges {
    store_paper(screen.tab, wedge, :unfolded)
    scroll_to_hint(screen)
    take_hint(screen)

    // The player looks around the page, and presses again if the button is there.
    for top in [0.0, screen.scrolled() + F64(height) / 2.0, 2000.0] {
      screen.scroll_to(top)
      if screen.holds(screen.tab.bounding_box("Hint")) { take_hint(screen) }
    }
  }
}
