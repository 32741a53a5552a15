// That the sheet stays still while a word is traced, wherever the page is scrolled.
import test_tabs { css }
import ./helpers { at, flake, snow, written }
import ./playing { shown }
import ./save_helpers { store_paper }
import ./screen_helpers { Screen, open_screen }
import ./sheet { Cell }
import ./trail { Trail }

with test_tabs

// Aims at a straight run of cells, where they were before the first touch.
fn trace_run(screen: Screen, cells: [Cell], by_taps: Bool) {
  places = cells.map(cell => screen.place_of(cell))
  last = places[places.size - 1]
  if not by_taps { return screen.stroke(places[0], last) }
  for place in places + [last] { screen.stroke(place, place) }
}

// Each is a screen's width and height, and how far it's scrolled.
const scrolls: List<(Int, Int, F64)> = [
  (390, 664, 100.0), (390, 664, 120.0), (390, 664, 145.0),
  (390, 800, 120.0), (820, 1100, 120.0), (1280, 500, 150.0),
]

test "FLAKE is dragged or tapped on a page that's scrolled a little" {
  set_time_limit(120s)
  (width, height, top) = scrolls[each(0..scrolls.size)]
  screen = open_screen(width, height)
  screen.scroll_to(top)
  expect screen.scrolled() == top
  trace_run(screen, flake().cells, by_taps: each(false, true))
  expect shown(screen.tab, "#remark") == "FLAKE scores 4."
}

fn shows(screen: Screen, cell: Cell) -> Bool {
  2.0 < screen.place_of(cell).y < F64(screen.height) - 2.0
}

// A reflection of this run down the upper spine that's all on the screen, if there is one.
fn copy_in_view(screen: Screen, run: Trail) -> List<Cell>? {
  for (q, r) in [(0, -1), (0, 1), (-1, 0), (1, 0)] {
    cells = run.cells.map(cell => at(q * cell.r, r * cell.r))
    if shows(screen, cells[0]) and shows(screen, cells[cells.size - 1]) { return cells }
  }

  none
}

const screens: List<(Int, Int)> = [(360, 800), (390, 844), (844, 390), (820, 1100), (1280, 500)]

test "wherever the page is scrolled, a tap takes the cell that was aimed at, and moves nothing" {
  set_time_limit(240s)
  (width, height) = screens[each(0..screens.size)]
  screen = open_screen(width, height)
  spine = List.filled_by(17, i => at(0, i - 8))

  // A line of text is taller than this step, so the screen's edge cuts through each in turn.
  for top in 0..240 by 16 {
    screen.scroll_to(F64(top))
    cell = spine.first_where(cell => shows(screen, cell)) else panic("the sheet is out of view")
    screen.stroke(screen.place_of(cell), screen.place_of(cell))
    expect screen.tab.count(css("#cell_0_{cell.r}.lit")) == 1
    screen.tab.press("escape")
  }
}

test "keeping a word doesn't move the sheet, whatever that changes above or below it" {
  set_time_limit(240s)
  (width, height) = screens[each(0..screens.size)]
  screen = open_screen(width, height)
  var traced = 0
  for top in [0.0, 150.0, 2000.0] {
    // SN isn't a word, so there's a notice until the paper changes.
    store_paper(screen.tab, written("sn"), :unfolded)
    screen.tab.reload()
    expect screen.tab.is_visible(css("#unread"))
    screen.scroll_to(top)
    for (run, remark) in [(snow(), "SNOW scores 2."), (flake(), "FLAKE scores 4.")] {
      trace_run(screen, copy_in_view(screen, run) else continue, by_taps: false)
      expect shown(screen.tab, "#remark") == remark and not screen.tab.is_visible(css("#unread"))
      traced += 1
    }
  }

  // On a phone held sideways, the others are out of view.
  expect traced >= 3
}
