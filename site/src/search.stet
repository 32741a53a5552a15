// Finds the words that are hidden in a sheet.
import ./sheet { Cell, slot_count }
import ./trail { Trail }
import ./wedge { Wedge }
import ./word_list

// Each word that can be traced, with every trail for it that starts on the wedge. Any other trail
// is a reflection of one of those.
pub fn hidden_words(wedge: Wedge) -> Map<Text, List<Trail>> {
  var found = Map<Text, List<Trail>>()
  var trail = Trail()
  for slot in 0..slot_count {
    explore(sheet.wedge_cell(slot), edit trail, wedge, edit found)
  }

  found
}

fn explore(cell: Cell, edit trail: Trail, wedge: Wedge, edit found: Map<Text, List<Trail>>) {
  if not trail.extend(cell) { return }
  if wedge.read_along(trail.cells) is some(text) and word_list.has_word_starting(text) {
    if word_list.has(text) { found.get_or_insert(text, []).push(trail) }
    for next in cell.neighbors() { explore(next, edit trail, wedge, edit found) }
  }

  trail.step_back()
}
