import test_tabs { css, open_tab, wait }
import ./helpers { snow }
import ./playing { open_unfolded, shown, type_words }
import ./screen_helpers { open_folded_screen }

with test_tabs

test "a whole game fits a small phone, even with the widest wording" {
  tab = open_tab("/")
  tab.resize(340, 640)
  expect not tab.overflows_horizontally(css("html"))
  tab.click("Unfold the sheet")
  playing.drag(tab, snow())
  type_words(tab, "flake")
  playing.type_keys(tab, "w".repeat(30))
  expect shown(tab, "#total") == "46" and not tab.overflows_horizontally(css("html"))
  tab.click("Snip it out")
  tab.type("Greeting", "W".repeat(40))
  expect not tab.overflows_horizontally(css("html"))
  greeting = tab.bounding_box(css("#wording text:first-child"))
  expect greeting.width < 0.9 * tab.bounding_box(css("#card")).width
}

test "each stage begins at the top of the page" {
  screen = open_folded_screen(375, 553)
  for (words, button) in [("", "Unfold the sheet"), ("flake", "Snip it out")] {
    type_words(screen.tab, words)
    screen.scroll_to(2000.0)
    expect screen.scrolled() > 0.0
    screen.tab.tap(button)
    expect screen.scrolled() == 0.0
  }
}

test "random play doesn't break the page" {
  set_time_limit(120s)
  tab = open_unfolded()
  type_words(tab, "snow area")
  tab.click(each("Letter", "Trace", "Snip"))
  tab.run_random_steps(40)
}
