// A card that someone sent, as its link shows it.
import ./address
import ./asking
import ./card { Card }
import ./link
import ./score { Score }

// Looking at someone's card leaves the player's own paper as it was.
pub view ReceivedCard() {
  if link.gift_in(address.query) is some(gift) {
    <div class="workbench"><Card paper={gift.paper} look={gift.look}/></div>
    <aside class="panel">
      <hgroup>
        <h2>"A card for you"</h2>
        <p>
          "This snowflake was cut from a word hunt. Its maker traced words on a mirrored sheet of "
          "letters, snipped away the rest, and scored "
          <b id="to-beat">"{Score(gift.paper).total()}"</b>
          ". Can you do better?"
        </p>
      </hgroup>
      if not gift.is_all_of(address.query) {
        <p id="damaged">"Part of its link couldn't be read, so this isn't the whole card."</p>
      }
      <button class="primary onward" on.click={asking.ask_to_take_on(gift.paper.wedge)}>
        "Hunt on the same sheet"
      </button>
      <button class="onward" on.click={address.close_card()}>"Make my own"</button>
    </aside>
  } else {
    <div class="workbench">
      <h2>"This card melted on the way"</h2>
      <p>"Part of its link is missing, so ask for it to be sent again."</p>
      <button class="primary onward" on.click={address.close_card()}>"Make my own"</button>
    </div>
  }
}
