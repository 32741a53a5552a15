// What a finger or a mouse meets on a page that's been scrolled.
import test_tabs { BrowserTab, css, open_blank_tab }
import ./helpers { flake }
import ./layout { Point }
import ./playing { shown }
import ./sheet { Cell }

with test_tabs

// A screen that's narrower than a laptop's is a touch screen.
data Screen { tab: BrowserTab, width: Int, height: Int }

fn Screen.has_touch(self) -> Bool { @width < 1200 }

fn open_screen(width: Int, height: Int) -> Screen {
  screen = Screen { tab: open_blank_tab(), width, height }
  if screen.has_touch() { screen.tab.add_touch_screen() }
  screen.tab.resize(width, height)
  screen.tab.visit("/")
  screen.tab.click("Unfold the sheet")
  screen
}

fn Screen.scrolled(self) -> F64 { -@tab.bounding_box(css("html")).y }

fn Screen.scroll_to(self, top: F64) { @tab.scroll_by(css("html"), 0.0, top - @scrolled()) }

// Where a cell is on the screen.
fn Screen.place_of(self, cell: Cell) -> Point {
  box = @tab.bounding_box(css("#cell_{cell.q}_{cell.r}"))
  Point { x: box.x + box.width / 2.0, y: box.y + box.height / 2.0 }
}

// These go to a place on the screen, as a hand does, and don't follow the sheet if it moves.
fn Screen.press(self, at: Point) {
  if @has_touch() {
    return @tab.finger_down(css("html"), at.x, at.y + @scrolled())
  }

  @slide(at)
  @tab.pointer_down()
}

fn Screen.slide(self, to: Point) {
  y = to.y + @scrolled()
  if @has_touch() {
    @tab.finger_move(css("html"), to.x, y)
  } else {
    @tab.point_at(css("html"), to.x, y)
  }
}

fn Screen.lift(self) {
  if @has_touch() { @tab.finger_up() } else { @tab.pointer_up() }
}

// Aims at the cells where they were before the first touch, and expects the sheet to stay there.
fn Screen.trace(self, cells: [Cell], by_taps: Bool) {
  places = cells.map(cell => @place_of(cell))
  (first, last) = (places[0], places[places.size - 1])
  strokes = if by_taps { (places + [last]).map(at => (at, at)) } else { [(first, last)] }
  seen = @tab.bounding_box(css("#sheet"))
  for (from, to) in strokes {
    @press(from)
    expect @tab.bounding_box(css("#sheet")) == seen
    if to != from { @slide(to) }
    @lift()
    expect @tab.bounding_box(css("#sheet")) == seen
  }
}

// Each is a screen's width and height, and how far it's scrolled.
const scrolls: List<(Int, Int, F64)> = [
  (390, 664, 100.0), (390, 664, 120.0), (390, 664, 145.0),
  (390, 800, 120.0), (820, 1100, 120.0), (1280, 500, 150.0),
]

test "FLAKE is dragged or tapped on a page that's scrolled a little" {
  set_time_limit(120s)
  (width, height, top) = scrolls[each(0..scrolls.size)]
  screen = open_screen(width, height)
  screen.scroll_to(top)
  expect screen.scrolled() == top
  screen.trace(flake().cells, by_taps: each(false, true))
  expect shown(screen.tab, "#remark") == "FLAKE scores 4."
}
