// What a finger or a mouse meets on a page that's been scrolled.
import test_tabs { BoundingBox, BrowserTab, css, open_blank_tab }
import ./helpers { at, flake, snow, written }
import ./layout { Point }
import ./playing { shown }
import ./save_helpers { store_paper }
import ./sheet { Cell }
import ./trail { Trail }

with test_tabs

// A screen that's narrower than a laptop's is a touch screen.
data Screen { tab: BrowserTab, width: Int, height: Int }

fn Screen.has_touch(self) -> Bool { @width < 1200 }

fn open_screen(width: Int, height: Int) -> Screen {
  screen = Screen { tab: open_blank_tab(), width, height }
  if screen.has_touch() { screen.tab.add_touch_screen() }
  screen.tab.resize(width, height)
  screen.tab.visit("/")
  screen.tab.click("Unfold the sheet")
  screen
}

fn Screen.scrolled(self) -> F64 { -@tab.bounding_box(css("html")).y }

fn Screen.scroll_to(self, top: F64) { @tab.scroll_by(css("html"), 0.0, top - @scrolled()) }

// Where a cell is on the screen.
fn Screen.place_of(self, cell: Cell) -> Point {
  box = @tab.bounding_box(css("#cell_{cell.q}_{cell.r}"))
  Point { x: box.x + box.width / 2.0, y: box.y + box.height / 2.0 }
}

// These go to a place on the screen, as a hand does, and don't follow the sheet if it moves.
fn Screen.press(self, place: Point) {
  if @has_touch() {
    return @tab.finger_down(css("html"), place.x, place.y + @scrolled())
  }

  @slide(place)
  @tab.pointer_down()
}

fn Screen.slide(self, to: Point) {
  y = to.y + @scrolled()
  if @has_touch() {
    @tab.finger_move(css("html"), to.x, y)
  } else {
    @tab.point_at(css("html"), to.x, y)
  }
}

fn Screen.lift(self) {
  if @has_touch() { @tab.finger_up() } else { @tab.pointer_up() }
}

// Presses, slides and lifts, and expects the sheet to stay where it is.
fn Screen.stroke(self, from: Point, to: Point) {
  seen = @tab.bounding_box(css("#sheet"))
  @press(from)
  expect @tab.bounding_box(css("#sheet")) == seen
  if to != from { @slide(to) }
  @lift()
  expect @tab.bounding_box(css("#sheet")) == seen
}

// Aims at a straight run of cells, where they were before the first touch.
fn Screen.trace(self, cells: [Cell], by_taps: Bool) {
  places = cells.map(cell => @place_of(cell))
  last = places[places.size - 1]
  if not by_taps { return @stroke(places[0], last) }
  for place in places + [last] { @stroke(place, place) }
}

// Each is a screen's width and height, and how far it's scrolled.
const scrolls: List<(Int, Int, F64)> = [
  (390, 664, 100.0), (390, 664, 120.0), (390, 664, 145.0),
  (390, 800, 120.0), (820, 1100, 120.0), (1280, 500, 150.0),
]

test "FLAKE is dragged or tapped on a page that's scrolled a little" {
  set_time_limit(120s)
  (width, height, top) = scrolls[each(0..scrolls.size)]
  screen = open_screen(width, height)
  screen.scroll_to(top)
  expect screen.scrolled() == top
  screen.trace(flake().cells, by_taps: each(false, true))
  expect shown(screen.tab, "#remark") == "FLAKE scores 4."
}

fn Screen.shows(self, cell: Cell) -> Bool { 2.0 < @place_of(cell).y < F64(@height) - 2.0 }

// A reflection of this run down the upper spine that's all on the screen, if there is one.
fn Screen.copy_in_view(self, run: Trail) -> List<Cell>? {
  for (q, r) in [(0, -1), (0, 1), (-1, 0), (1, 0)] {
    cells = run.cells.map(cell => at(q * cell.r, r * cell.r))
    if @shows(cells[0]) and @shows(cells[cells.size - 1]) { return cells }
  }

  none
}

const screens: List<(Int, Int)> = [(360, 800), (390, 844), (844, 390), (820, 1100), (1280, 500)]

test "wherever the page is scrolled, a tap takes the cell that was aimed at, and moves nothing" {
  set_time_limit(240s)
  (width, height) = screens[each(0..screens.size)]
  screen = open_screen(width, height)
  spine = List.filled_by(17, i => at(0, i - 8))

  // A line of text is taller than this step, so the screen's edge cuts through each in turn.
  for top in 0..240 by 16 {
    screen.scroll_to(F64(top))
    cell = spine.first_where(cell => screen.shows(cell)) else panic("the sheet is out of view")
    screen.stroke(screen.place_of(cell), screen.place_of(cell))
    expect screen.tab.count(css("#cell_0_{cell.r}.lit")) == 1
    screen.tab.press("escape")
  }
}

test "keeping a word doesn't move the sheet, whatever that changes above or below it" {
  set_time_limit(240s)
  (width, height) = screens[each(0..screens.size)]
  screen = open_screen(width, height)
  var traced = 0
  for top in [0.0, 150.0, 2000.0] {
    // SN isn't a word, so there's a notice until the paper changes.
    store_paper(screen.tab, written("sn"), :unfolded)
    screen.tab.reload()
    expect screen.tab.is_visible(css("#unread"))
    screen.scroll_to(top)
    for (run, remark) in [(snow(), "SNOW scores 2."), (flake(), "FLAKE scores 4.")] {
      screen.trace(screen.copy_in_view(run) else continue, by_taps: false)
      expect shown(screen.tab, "#remark") == remark and not screen.tab.is_visible(css("#unread"))
      traced += 1
    }
  }

  // On a phone held sideways, the others are out of view.
  expect traced >= 3
}

fn Screen.holds(self, box: BoundingBox) -> Bool {
  box.y >= 0.0 and box.y + box.height <= F64(@height)
}

// This stops as soon as all of the button is on the screen.
fn Screen.scroll_to_hint(self) {
  button = @tab.bounding_box("Hint")
  @scroll_to(max(0.0, (@scrolled() + button.y + button.height - F64(@height)).ceil()))
}

// These are the remark, the button, and the first ring if there is one.
fn Screen.parts_of_hint(self) -> List<BoundingBox> {
  parts: List<BoundingBox> = [@tab.bounding_box(css("#remark")), @tab.bounding_box("Hint")]
  if @tab.count(css(".hinted")) == 0 {
    parts
  } else {
    parts + [@tab.bounding_boxes(css(".hinted"))[0]]
  }
}

// Presses the button where it is, and expects the whole hint on the screen with nothing covered.
fn Screen.take_hint(self) {
  button = @tab.bounding_box("Hint")
  expect @holds(button)
  @press(Point { x: button.x + button.width / 2.0, y: button.y + button.height / 2.0 })
  @lift()
  parts = @parts_of_hint()
  for i, part in parts {
    expect @holds(part) and not parts[..i].any(other => other.overlaps(part))
  }
}

test "on a short screen, each tap on Hint shows its letters and its ring with the button" {
  (width, height) = each((844, 390), (667, 375), (375, 553))
  screen = open_screen(width, height)
  screen.scroll_to_hint()
  for letters in ["S · ·", "S N ·", "S N O"] {
    screen.take_hint()
    expect shown(screen.tab, "#remark") == "Start from the green ring: {letters} · · · · · ·"
  }
}

test "Hint doesn't move a page that shows it all already" {
  (width, height, top) = each((1280, 720, 0.0), (390, 664, 120.0), (820, 1100, 0.0))
  screen = open_screen(width, height)
  screen.scroll_to(top)
  places = [screen.tab.bounding_box(css("#sheet")), screen.tab.bounding_box("Hint")]
  for _ in 0..3 {
    screen.take_hint()
    expect [screen.tab.bounding_box(css("#sheet")), screen.tab.bounding_box("Hint")] == places
  }
}

// A hint starts at the tip of the first, and in the middle of the second. The last has no word.
const hint_wedges = ["snowflakewinterice", "_______ot_________", "__________________"]

test "on any screen, and from wherever the button is pressed, all of a hint is seen" {
  set_time_limit(240s)
  (width, height) =
    each((320, 454), (568, 320), (600, 800), (844, 390), (932, 430), (1280, 400), (1280, 720))
  screen = open_screen(width, height)
  for wedge in hint_wedges {
    store_paper(screen.tab, wedge, :unfolded)
    screen.scroll_to_hint()
    screen.take_hint()

    // The player looks around the page, and presses again if the button is there.
    for top in [0.0, screen.scrolled() + F64(height) / 2.0, 2000.0] {
      screen.scroll_to(top)
      if screen.holds(screen.tab.bounding_box("Hint")) { screen.take_hint() }
    }
  }
}
