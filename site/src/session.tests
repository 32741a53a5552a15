// Plays random games in two tabs, beside a plain model that calls none of the page's code.
import random
import test_tabs { BrowserTab, css, open_tab }
import ./playing { open_unfolded, shown, switch_words, type_words }

with test_tabs

type Pick = snow | flake | area

type Step =
  | trace(Pick)
  | rub_out(Pick)
  | switch(Pick)
  | adjust(Pick, agrees: Bool)
  | lose_the_s
  | undo(agrees: Bool)
  | redo(agrees: Bool)
  | snip(agrees: Bool)
  | reload
  | change_tab

// These were worked out by hand. SNOW is six tips, AREA is a wreath, and FLAKE joins them all.
table figures(snow: Bool, flake: Bool, area: Bool) -> (Int, Int) {
  false | false | false => (0, 0)
  true  | false | false => (6, 2)
  false | true  | false => (1, 24)
  false | false | true  => (1, 19)
  true  | true  | false => (1, 46)
  true  | false | true  => (7, 6)
  false | true  | true  => (1, 28)
  true  | true  | true  => (1, 50)
}

// `aside` has some of the words.
data Sheet { words: List<Pick> = [], aside: List<Pick> = [], has_s: Bool = true }

fn Sheet.lace(self) -> List<Pick> { @words.filter(word => not @aside.has(word)) }

fn Sheet.without(self, pick: Pick) -> Sheet {
  Sheet {
    ..self,
    words: @words.filter(word => word != pick),
    aside: @aside.filter(word => word != pick),
  }
}

fn Sheet.switched(self, pick: Pick) -> Sheet {
  Sheet { ..self, aside: @words.filter(word => @aside.has(word) != (word == pick)) }
}

fn Sheet.pieces_and_total(self) -> (Int, Int) {
  (pieces, total) = figures(@lace().has(:snow), @lace().has(:flake), @lace().has(:area))
  (pieces, total + @aside.sum(word => if word == :snow { 2 } else { 4 }))
}

// Expects the warning just when the sheet is in pieces, answers it, and says whether it's then cut.
fn Sheet.gets_cut(self, agrees: Bool, tab: BrowserTab) -> Bool {
  (pieces, _) = @pieces_and_total()
  expect tab.is_visible("It would fall into {pieces} pieces") == (pieces > 1)
  if pieces > 1 {
    tab.click(if agrees { "Snip anyway" } else { "Not yet" })
  }

  pieces == 1 or agrees
}

type Screen = wedge | sheet | card

// The past and the future belong to the tab that made the last change, and the other has none.
data Model {
  now: Sheet = Sheet {},
  screen: Screen = :sheet,
  tab: Int = 0,
  last_to_save: Int = 0,
  past: List<Sheet> = [],
  future: List<Sheet> = [],
}

fn Model.save(edit self, screen: Screen) {
  if @last_to_save != @tab { @forget() }
  @last_to_save = @tab
  @screen = screen
}

fn Model.forget(edit self) {
  @past.clear()
  @future.clear()
}

fn Model.change_to(edit self, next: Sheet) {
  if next == @now { return }
  @save(@screen)
  @past.push(@now)
  @future.clear()
  @now = next
}

fn Model.go_to(edit self, screen: Screen, tab: BrowserTab) {
  if @screen == screen { return }
  tab.click(if screen == :wedge { "Letter" } else { "Trace" })
  @save(screen)
}

fn Model.step_through_history(edit self, is_undo: Bool, agrees: Bool, tab: BrowserTab) {
  tab.press(if is_undo { "ctrl+z" } else { "ctrl+shift+z" })
  if @last_to_save != @tab { return }
  next = copy ((if is_undo { @past.last() } else { @future.last() }) else return)
  if @screen == :card {
    if next.words != @now.words or next.has_s != @now.has_s or next.lace().is_empty() {
      @screen = :sheet
    } else if not next.gets_cut(agrees, tab) {
      return
    }
  }

  _ = if is_undo { @past.pop() } else { @future.pop() }
  if is_undo { @future.push(@now) } else { @past.push(@now) }
  @now = next
}

fn Model.play(edit self, step: Step, tab: BrowserTab) {
  match step {
    :trace(pick) => {
      @go_to(:sheet, tab)
      type_words(tab, pick.name)
      if not @now.words.has(pick) and (@now.has_s or pick != :snow) {
        @change_to(Sheet { ..@now, words: @now.words + [pick] })
      }
    }
    :rub_out(pick) => if @now.words.has(pick) {
      @go_to(:sheet, tab)
      tab.click("Rub out {pick.name}")
      @change_to(@now.without(pick))
    }
    :switch(pick) => if @now.words.has(pick) {
      @go_to(:sheet, tab)
      switch_words(tab, pick.name)
      @change_to(@now.switched(pick))
    }
    :adjust(pick, agrees) => if @screen == :card and @now.words.has(pick) {
      next = @now.switched(pick)
      expect tab.is_disabled("Use {pick.name} in the lace") == next.lace().is_empty()
      if next.lace().is_empty() { return }
      switch_words(tab, pick.name)
      if next.gets_cut(agrees, tab) { @change_to(next) }
    }
    :lose_the_s => {
      @go_to(:wedge, tab)
      tab.click(css("#slot-0"))
      tab.press("q")
      @change_to(Sheet { ..@now.without(:snow), has_s: false })
    }
    :undo(agrees) => @step_through_history(true, agrees, tab)
    :redo(agrees) => @step_through_history(false, agrees, tab)
    :snip(agrees) => if not @now.lace().is_empty() and @screen != :card {
      tab.click("Snip")
      if @now.gets_cut(agrees, tab) { @save(:card) }
    }
    :reload => {
      tab.reload()
      if @last_to_save == @tab { @forget() }
    }
    :change_tab => @tab = 1 - @tab
  }
}

fn Model.expect_in(self, tab: BrowserTab) {
  (pieces, total) = @now.pieces_and_total()
  expect (tab.count(css("#card")) == 1) == (@screen == :card)
  expect tab.is_disabled("Snip") == @now.lace().is_empty()
  if @screen == :wedge { return }
  expect shown(tab, "#total") == "{total}"
  expect tab.texts(css(".words b")) == @now.words.reversed().map(word => word.name.upper_ascii())
  expect tab.texts(css(".aside b")) == @now.aside.reversed().map(word => word.name.upper_ascii())
  if @screen == :card {
    expect shown(tab, "#wording text:last-child").contains("{pieces} pieces") == (pieces > 1)
  } else {
    expect shown(tab, "#wholeness").starts_with("In {pieces} pieces") == (pieces > 1)
  }
}

// Snipping and tracing come up most, so that a game often gets as far as a card.
const steps: List<Step> = [
  :trace(:snow), :trace(:snow), :trace(:area), :trace(:flake),
  :rub_out(:snow), :rub_out(:area), :rub_out(:flake), :rub_out(:flake),
  :switch(:snow), :switch(:area), :switch(:flake),
  :snip(true), :snip(true), :snip(true), :snip(true), :snip(false), :snip(false),
  :undo(true), :undo(true), :undo(false), :redo(true), :redo(false),
  :change_tab, :change_tab, :reload,
]

// Most of those would leave the card, so these are for a game that stays there for longer.
const card_steps: List<Step> = [
  :adjust(:snow, true), :adjust(:area, true), :adjust(:flake, true),
  :adjust(:snow, false), :adjust(:area, false), :adjust(:flake, false),
  :undo(true), :undo(true), :undo(false), :redo(true), :redo(true), :redo(false),
  :change_tab, :reload,
]

// Opening a tab is slow, so this plays a few long games and not many short ones.
test "both tabs show the model's words, score and card after each step" {
  set_time_limit(120s)
  var chance = random.new(each(1, 2, 3, 4))
  tabs = [open_unfolded(), open_tab("/")]
  var model = Model {}, pieces_cut = Set<Int>()
  for turn in 0..105 {
    // SNOW may never come back once its S has gone, so that's left until late.
    step = if turn is 85 | 95 { Step.lose_the_s } else { steps[chance.below(steps.size)] }
    model.play(step, tabs[model.tab])
    for tab in tabs { model.expect_in(tab) }
    if model.screen == :card { pieces_cut.add(model.now.pieces_and_total().0) }
  }

  expect pieces_cut.has(1) and pieces_cut.size > 1
}

test "both tabs show the model's card after each adjustment" {
  set_time_limit(120s)
  var chance = random.new(each(1, 2))
  tabs = [open_unfolded(), open_tab("/")]
  var model = Model {}, laces_cut = Set<List<Pick>>()
  for _ in 0..60 {
    if model.screen != :card {
      for pick in Pick.all { model.play(:trace(pick), tabs[model.tab]) }
      model.play(:snip(true), tabs[model.tab])
    }

    model.play(card_steps[chance.below(card_steps.size)], tabs[model.tab])
    for tab in tabs { model.expect_in(tab) }
    if model.screen == :card { laces_cut.add(model.now.lace()) }
  }

  expect laces_cut.size >= 5
}
