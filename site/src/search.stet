// Finds the words that are hidden in a sheet.
import ./sheet { Cell, slot_count }
import ./trail { Trail }
import ./wedge { Letter, Wedge }
import ./word_list

// Each word that can be traced, with every trail for it that starts on the wedge. Any other trail
// is a reflection of one of those.
pub fn hidden_words(wedge: Wedge) -> Map<Text, List<Trail>> {
  var found = Map<Text, List<Trail>>()
  var trail = Trail()
  for slot in 0..slot_count {
    explore(sheet.wedge_cell(slot), edit trail, wedge, edit found)
  }

  found
}

fn explore(cell: Cell, edit trail: Trail, wedge: Wedge, edit found: Map<Text, List<Trail>>) {
  if not trail.extend(cell) { return }
  if wedge.read_along(trail.cells) is some(text) and word_list.has_word_starting(text) {
    if word_list.has(text) { found.get_or_insert(text, []).push(trail) }
    for next in cell.neighbors() { explore(next, edit trail, wedge, edit found) }
  }

  trail.step_back()
}

// The trail for someone who types one more letter. It carries on from where they are if it can, and
// otherwise moves to wherever a hidden word starts with all that they've typed.
pub fn follow(
  trail: Trail,
  letter: Letter,
  wedge: Wedge,
  hidden: Map<Text, List<Trail>>,
) -> Trail? {
  onward = sheet.cells.filter(cell => trail.can_extend(cell) and wedge.letter_at(cell) == letter)
  if onward.max_by(cell => cell.is_on_wedge()) is some(cell) {
    return Trail.through(trail.cells + [cell])
  }

  typed = "{try wedge.read_along(trail.cells)}{Char(letter)}"
  for word, trails in hidden {
    if word.starts_with(typed) { return Trail.through(trails[0].cells[..typed.size]) }
  }

  none
}
