// Which trail a word takes when some or all of it is typed.
import test_tabs { BrowserTab, css, open_tab }
import ./helpers { at, trail_through, written }
import ./layout
import ./playing { open_unfolded, points, shown, tap, type_keys, type_words }
import ./save_helpers { miss_save, open_with_paper }
import ./trail { Trail }

with test_tabs

// The first of these meets no wedge letter twice, and is the one that `written` gives. The second
// meets an E twice.
fn plain_fleet() -> Trail { trail_through([(0, -4), (0, -3), (1, -3), (2, -4), (3, -4)]) }
fn best_fleet() -> Trail { trail_through([(0, -4), (0, -3), (1, -3), (2, -3), (3, -4)]) }

// Here SEER is worth 2 in one piece, or 4 in six pieces unless MISTLETOE is there to join them.
const mistletoe = "mistletoetinselfir"

fn offer(tab: BrowserTab) -> Text { shown(tab, "[aria-label='Keep word']") }

fn lit_line(tab: BrowserTab) -> Text? { tab.attribute(css(".trail:not(.recalled)"), "d") }

fn line_along(trail: Trail) -> Text { layout.line(trail.cells.map(layout.center)) }

fn kept_line(tab: BrowserTab, word: Str) -> Text? {
  tab.focus("Rub out {word}")
  tab.attribute(css(".recalled"), "d")
}

test "a typed word lights its best trail, and is kept with it" {
  tab = open_unfolded()
  type_keys(tab, "fleet")
  expect offer(tab) == "Keep +6" and lit_line(tab) == line_along(best_fleet())
  match each(0..3) {
    0 => tab.press("enter")
    1 => tab.click("Keep word")
    else => tab.press("space")
  }

  expect points(tab) == "6 | 20 | 26" and kept_line(tab, "fleet") == line_along(best_fleet())
}

test "the word that Backspace leaves takes its own best trail" {
  tab = open_unfolded()
  type_keys(tab, each("fleet", "fleez"))
  tab.press("backspace")
  expect offer(tab) == "Keep +4"
  tab.press("enter")
  expect shown(tab, ".words b") == "FLEE" and points(tab) == "4 | 20 | 24"
}

test "fewer pieces come before more points" {
  tab = open_with_paper(mistletoe)
  type_words(tab, "seer")
  expect points(tab) == "2 | 20 | 22"
  expect shown(tab, "#wholeness") == "It holds together in one piece."
}

test "a trail that's tapped, dragged or picked with the space bar stays as it was made" {
  tab = open_unfolded()
  match each(0..3) {
    0 => {
      tap(tab, plain_fleet().cells)
      expect offer(tab) == "Keep +4"
      tab.click("Keep word")
    }
    1 => playing.drag(tab, plain_fleet())
    else => {
      tab.focus(css("#sheet"))
      keys = "up up up up space down space right space right space right space enter"
      for key in keys.words() { tab.press(key) }
    }
  }

  expect points(tab) == "4 | 20 | 24" and kept_line(tab, "fleet") == line_along(plain_fleet())
}

test "a word that's begun with a tap and finished by typing takes the first trail that fits" {
  tab = open_unfolded()
  tap(tab, [at(0, -4)])
  type_keys(tab, "leet")
  expect offer(tab) == "Keep +4"
  tab.press("backspace")
  expect offer(tab) == "Keep +2"
  type_words(tab, "t")
  expect points(tab) == "4 | 20 | 24"
}

test "a tap goes on from the typed trail that's lit, and the word then stays on it" {
  tab = open_unfolded()
  type_keys(tab, "flee")
  tap(tab, [at(3, -4)])
  expect lit_line(tab) == line_along(best_fleet())
  tap(tab, [at(1, -3), at(2, -4)])
  expect shown(tab, "#spelled") == "FLEE" and offer(tab) == "Keep +2"
}

test "a word is typed once Backspace has taken back the cells that were tapped" {
  tab = open_unfolded()
  typed_first = each(0, 2)
  type_keys(tab, "fleet"[..typed_first])
  tap(tab, [plain_fleet().cells[typed_first]])
  tab.press_in(css("#sheet"), "backspace")
  type_keys(tab, "fleet"[typed_first..])
  expect offer(tab) == "Keep +6"
}

test "a typed word's trail follows the other words until it's kept" {
  tab = open_with_paper(mistletoe)
  type_words(tab, "mistletoe")
  type_keys(tab, "seer")
  expect offer(tab) == "Keep +4"
  match each(0..3) {
    0 => tab.press("ctrl+z")
    1 => tab.click("Rub out mistletoe")
    else => open_tab("/").click("Rub out mistletoe")
  }

  expect offer(tab) == "Keep +2"
  lit = lit_line(tab)
  tab.click("Keep word")
  expect points(tab) == "2 | 20 | 22" and kept_line(tab, "seer") == lit
}

test "a word that's already found keeps its trail, even if it's typed again" {
  tab = open_with_paper(written("fleet"))
  type_words(tab, "fleet")
  expect shown(tab, "#remark") == "You have FLEET already, and a word scores only once."
  expect points(tab) == "4 | 20 | 24" and kept_line(tab, "fleet") == line_along(plain_fleet())
}

test "if a missed save has changed a word's best trail, that's shown before the word is kept" {
  tab = open_with_paper(mistletoe)
  type_words(tab, each("mistletoe", "seer"))
  type_keys(tab, "seer")
  miss_save(tab, mistletoe, :unfolded)
  tab.press("enter")
  expect shown(tab, "#remark").starts_with("Another tab has changed the sheet.")
  expect shown(tab, ".words b") == "" and offer(tab) == "Keep +2"
  lit = lit_line(tab)
  tab.press("enter")
  expect points(tab) == "2 | 20 | 22" and kept_line(tab, "seer") == lit
}

test "a missed save that changes a letter doesn't get another word kept for the one shown" {
  tab = open_unfolded()
  if each(true, false) { type_keys(tab, "snow") } else { tap(tab, helpers.snow().cells) }
  miss_save(tab, "slowflakewinterice", :unfolded)
  tab.click("Keep word")
  expect shown(tab, ".words b") == "" and shown(tab, "#spelled") == ""
}

test "a word that another tab found unheard keeps that tab's trail" {
  tab = open_unfolded()
  type_keys(tab, "fleet")
  miss_save(tab, written("fleet"), :unfolded)
  tab.press("enter")
  expect shown(tab, "#remark") == "You have FLEET already, and a word scores only once."
  expect points(tab) == "4 | 20 | 24"
}
