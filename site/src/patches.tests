import ./helpers { area, flake, snow }
import ./pieces

expect cell_count(patch_count - 1) == 145 and not is_one_piece(0)
expect is_one_piece(under(flake().cells)) and is_one_piece(under(area().cells))

expect not is_one_piece(under(snow().cells))
  and not is_one_piece(under(snow().cells + area().cells))

test "every patch has the size, the reach and the wholeness of the cells that it unfolds to" {
  set_time_limit(120s)
  share = each(0..8)
  for number in share..patch_count by 8 {
    patch = u32(number)
    cells = sheet.cells.filter(cell => has_slot(patch, cell.slot()))
    expect under(cells) == patch and cell_count(patch) == cells.size
    expect reach(patch) == (cells.map(cell => cell.ring()).max() else 0)
    expect is_one_piece(patch) == (not cells.is_empty() and pieces.is_whole(cells))
  }
}

test "the unions are just those of every choice of parts" (drawn: List<Patch>) {
  parts = drawn[..min(drawn.size, 7)]
  var expected = Set<Patch>()
  for choice in 0..1 << parts.size {
    var union: Patch = 0
    for i, part in parts {
      if (choice >> i) & 1 == 1 { union |= part }
    }

    expected.add(union)
  }

  found = unions(parts)
  expect Set.of(found) == expected and found.size == expected.size
}
