// The unfolded sheet that words are traced on. stillness.stet says what holds it still.
import ./game
import ./hint_button { first_ring_id }
import ./layout { Leaf, Point, sheet_height, sheet_width }
import ./sheet { Cell }
import ./tiles { Capital, Folds, capital_at }
import ./tracing

fn point_of(event: PointerEvent) -> Point {
  scale = sheet_width / event.width
  Point { x: event.x * scale - sheet_width / 2.0, y: event.y * scale - sheet_height / 2.0 }
}

// A cell is lit if it's on the trail, and mirrored if one of its copies is.
type Shade = lit | mirrored | loose | kept | scrap

fn shade_of(cell: Cell) -> Shade {
  if tracing.trail.cells.has(cell) { return :lit }
  if tracing.trail.cells.any(traced => traced.slot() == cell.slot()) { return :mirrored }
  if game.loose_cells.has(cell) { return :loose }
  if game.flake.cells.has(cell) { :kept } else { :scrap }
}

// `recalled` is a found word whose trail should be shown.
pub view Board(recalled: Text?) {
  task start_afresh {
    restart on game.letters

    tracing.reset()
  }

  <svg
    id="sheet"
    viewBox={layout.sheet_view_box}
    role="listbox"
    aria-label="The unfolded sheet"
    aria-multiselectable="true"
    aria-activedescendant="cell_{tracing.cursor.q}_{tracing.cursor.r}"
    tabindex="0"
    on.keydown.up.prevent={tracing.move_cursor(
      sheet.cell_at(tracing.cursor.q, tracing.cursor.r - 1)
    )}
    on.keydown.down.prevent={tracing.move_cursor(
      sheet.cell_at(tracing.cursor.q, tracing.cursor.r + 1)
    )}
    on.keydown.left.prevent={tracing.move_cursor(layout.beside(tracing.cursor, -1))}
    on.keydown.right.prevent={tracing.move_cursor(layout.beside(tracing.cursor, 1))}
    on.keydown.space.prevent={tracing.tap_cursor()}
    on.keydown.enter={tracing.finish()}
    on.pointerdown={if event.button == 0 { tracing.press(event.id, point_of(event)) }}
    on.pointermove={tracing.drag(event.id, point_of(event))}
    on.pointerup={tracing.release(event.id)}
    on.pointercancel={tracing.cancel(event.id)}
  >
    for leaf in layout.leaves {
      <Unfolding leaf={leaf}>
        for i, cell in leaf.cells key i { <Tile cell={cell}/> }
      </Unfolding>
    }
    <g aria-hidden="true">
      <g class="folds"><Folds/></g>
      <path class="trail" d={layout.line(tracing.trail.cells.map(layout.center))}/>
      if game.current.words.first_where(word => word.text == recalled) is some(word) {
        <path class="trail recalled" d={layout.line(word.trail.cells.map(layout.center))}/>
      }
      for leaf in layout.leaves {
        <Unfolding leaf={leaf}>
          for i, cell in leaf.cells key i {
            <Capital letters={game.letters} cell={cell} class.inked={shade_of(cell) != :scrap}/>
          }
        </Unfolding>
      }
      if tracing.hint is some(hint) {
        for i, cell in hint.word.trail.cells[..hint.letters_shown] key i {
          center = layout.center(cell)
          <circle
            id={if i == 0 { some(first_ring_id) } else { none }}
            class="hinted"
            cx={center.x}
            cy={center.y}
            r="15"
          />
        }
      }
      <path class="cursor" d={layout.tile(tracing.cursor)}/>
    </g>
  </svg>
}

view Unfolding(leaf: Leaf, children: view()) {
  <g
    class.leaf={leaf.number != 0}
    style.--hinge="{leaf.hinge()}deg"
    style.--turn={leaf.number.abs()}
  >
    children()
  </g>
}

view Tile(cell: Cell) {
  <path
    id="cell_{cell.q}_{cell.r}"
    class="tile {shade_of(cell).name}"
    d={layout.tile(cell)}
    role="option"
    aria-label={capital_at(game.letters, cell) else "Blank"}
    aria-selected={shade_of(cell) == :lit}
  />
}
