// Sending a card, and opening one that was sent.
import browser
import icons { Icon }
import ./address
import ./asking
import ./card { Card }
import ./game
import ./link { Gift }
import ./score { Score }

fn download_card() {
  picture = document.query_selector("#card") else return
  markup = blank_out_controls(XMLSerializer().serialize_to_string(picture))
  Files.download(Files.from_bytes("snowflake.svg", "image/svg+xml", markup))
}

// Pasted wording can have characters that XML forbids, and one of them would spoil the whole file.
fn blank_out_controls(markup: Str) -> Text {
  var clean = ""
  for character in markup.chars {
    if character < ' ' or character is '\u{fffe}' | '\u{ffff}' {
      clean.push(' ')
    } else {
      clean.push_char(character)
    }
  }

  clean
}

type Copying = idle | copied | refused(link: Text)

pub view SendButtons() {
  var copying = Copying.idle

  // A link that was copied earlier has the old wording, or the old lace.
  task forget_link {
    restart on game.look, game.current

    copy_link.stop()
    @copying = :idle
  }

  action copy_link() {
    skip if running

    to_copy = address.link_to(Gift { paper: game.current, look: game.look })
    @copying = if await Clipboard.write(to_copy) { :copied } else { :refused(to_copy) }
  }

  <div class="buttons">
    <button class="primary onward" on.click={copy_link()}>
      <Icon name={icons.link}/>"Copy link"
    </button>
    <button class="onward" on.click={download_card()}><Icon name={icons.download}/>"Save"</button>
    <button class="onward" on.click={Window.print()}><Icon name={icons.printer}/>"Print"</button>
  </div>
  <p id="copying" role="status">
    match @copying {
      :idle => "The link holds the whole card."
      :copied => "Copied. Paste it to a friend."
      :refused(to_copy) => <label>
        "Your browser wouldn't copy it, so here it is." <input readonly value={to_copy}/>
      </label>
    }
  </p>
}

// Looking at someone's card leaves the player's own paper as it was.
pub view ReceivedCard() {
  if link.gift_in(address.query) is some(gift) {
    <div class="workbench"><Card paper={gift.paper} look={gift.look}/></div>
    <aside class="panel">
      <hgroup>
        <h2>"A card for you"</h2>
        <p>
          "This snowflake was cut from a word hunt. Its maker traced words on a mirrored sheet of "
          "letters, snipped away the rest, and scored "
          <b id="to-beat">"{Score(gift.paper).total()}"</b>
          ". Can you do better?"
        </p>
      </hgroup>
      if not gift.is_all_of(address.query) {
        <p id="damaged">"Part of its link couldn't be read, so this isn't the whole card."</p>
      }
      <button class="primary onward" on.click={asking.ask_to_take_on(gift.paper.wedge)}>
        "Hunt on the same sheet"
      </button>
      <button class="onward" on.click={address.close_card()}>"Make my own"</button>
    </aside>
  } else {
    <div class="workbench">
      <h2>"This card melted on the way"</h2>
      <p>"Part of its link is missing, so ask for it to be sent again."</p>
      <button class="primary onward" on.click={address.close_card()}>"Make my own"</button>
    </div>
  }
}
