// Helpers for the page tests of what a finger or a mouse meets on a page that's been scrolled.
import test_tabs { BoundingBox, BrowserTab, css, open_blank_tab }
import ./layout { Point }
import ./sheet { Cell }

// A screen that's narrower than a laptop's is a touch screen.
pub data Screen { tab: BrowserTab, width: Int, height: Int }

fn Screen.has_touch(self) -> Bool { @width < 1200 }

pub fn open_folded_screen(width: Int, height: Int) -> Screen {
  screen = Screen { tab: open_blank_tab(), width, height }
  if screen.has_touch() { screen.tab.add_touch_screen() }
  screen.tab.resize(width, height)
  screen.tab.visit("/")
  screen
}

pub fn open_screen(width: Int, height: Int) -> Screen {
  screen = open_folded_screen(width, height)
  screen.tab.click("Unfold the sheet")
  screen
}

pub fn Screen.scrolled(self) -> F64 { -@tab.bounding_box(css("html")).y }

pub fn Screen.scroll_to(self, top: F64) { @tab.scroll_by(css("html"), 0.0, top - @scrolled()) }

// Where a cell is on the screen.
pub fn Screen.place_of(self, cell: Cell) -> Point {
  box = @tab.bounding_box(css("#cell_{cell.q}_{cell.r}"))
  Point { x: box.x + box.width / 2.0, y: box.y + box.height / 2.0 }
}

// These go to a place on the screen, as a hand does, and don't follow the sheet if it moves.
pub fn Screen.press(self, place: Point) {
  if @has_touch() {
    return @tab.finger_down(css("html"), place.x, place.y + @scrolled())
  }

  @slide(place)
  @tab.pointer_down()
}

fn Screen.slide(self, to: Point) {
  y = to.y + @scrolled()
  if @has_touch() {
    @tab.finger_move(css("html"), to.x, y)
  } else {
    @tab.point_at(css("html"), to.x, y)
  }
}

pub fn Screen.lift(self) {
  if @has_touch() { @tab.finger_up() } else { @tab.pointer_up() }
}

// Presses, slides and lifts, and expects the sheet to stay where it is.
pub fn Screen.stroke(self, from: Point, to: Point) {
  seen = @tab.bounding_box(css("#sheet"))
  @press(from)
  expect @tab.bounding_box(css("#sheet")) == seen
  if to != from { @slide(to) }
  @lift()
  expect @tab.bounding_box(css("#sheet")) == seen
}

pub fn Screen.holds(self, box: BoundingBox) -> Bool {
  box.y >= 0.0 and box.y + box.height <= F64(@height)
}
