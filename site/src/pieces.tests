import ./helpers { at }

expect split([]).is_empty()
expect split([at(0, 0), at(0, -2), at(0, -1)]).size == 1
expect split([at(0, 0), at(0, -2), at(0, -3)]) == [[at(0, 0)], [at(0, -2), at(0, -3)]]

// A slower way to count: touching cells take the lower of their labels until none changes.
fn count_by_labels(cells: [Cell]) -> Int {
  var labels = List.filled_by(cells.size, i => i)
  loop {
    before = copy labels
    for i, a in cells {
      for j, b in cells {
        if a.touches(b) { labels[i] = min(labels[i], labels[j]) }
      }
    }

    if labels == before { return Set.of(labels).size }
  }
}

test "the pieces of any cut are counted as a slow model counts them" (kept: [Bool; 18]) {
  cells = sheet.cells.filter(cell => kept[cell.slot()])
  pieces = split(cells)
  expect pieces.size == count_by_labels(cells)
  expect pieces.sum(piece => piece.size) == cells.size
  expect is_whole(cells) == (pieces.size <= 1)
}
