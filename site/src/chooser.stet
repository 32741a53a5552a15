// A small picture of the lace as it would be cut, with the buttons that choose its words.
import ./card { LacePaths }
import ./game { Choice }
import ./sheet

pub view Chooser() {
  <div class="chooser" role="group" aria-label="Your lace">
    <svg
      id="lace-preview"
      viewBox="-320 -320 640 640"
      role="img"
      aria-label="The lace as it would be cut"
    >
      <LacePaths paper={game.current} color="currentColor"/>
    </svg>
    <p id="cell-count" role="status">"{game.flake.cells.size} of {sheet.cells.size} cells"</p>
    <LacierAndFuller on.choose={game.choose(value)}/>
    <button disabled={not game.current.has_lace()} on.click={game.set_all_in_lace(false)}>
      "Set all aside"
    </button>
    <button
      disabled={game.current.words.all(word => word.is_in_lace)}
      on.click={game.set_all_in_lace(true)}
    >
      "Use all"
    </button>
  </div>
}

pub view LacierAndFuller(on.choose: Choice) {
  <button disabled={game.other_laces.lacier is none} on.click={on.choose(:lacier)}>"Lacier"</button>
  <button disabled={game.other_laces.fuller is none} on.click={on.choose(:fuller)}>"Fuller"</button>
}
