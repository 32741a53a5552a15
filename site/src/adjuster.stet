// The controls beside the player's own card, which choose its lace again.
import ./asking
import ./chooser { CardWords, LacierAndFuller }

pub view Adjuster() {
  <section class="panel adjuster" aria-label="Adjust the lace">
    <div class="buttons"><LacierAndFuller on.choose={asking.ask_to_adjust(value)}/></div>
    <div class="word-box"><CardWords on.choose={asking.ask_to_adjust(value)}/></div>
    <p>"Untick a word to try the lace without it. A card needs at least one."</p>
  </section>
}
