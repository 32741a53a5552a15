// Sending a card, and opening one that was sent.
import browser
import icons { Icon }
import router
import url
import widgets/dialog
import ./card { Card }
import ./game
import ./link { Gift }
import ./paper { Paper }
import ./progress { has_work_on }
import ./score { Score }

// url.parse would refuse some addresses that a browser opens, such as one with a backslash.
live query = Text(router.url.cut('#').0.cut('?').1 else "")
pub live has_card_address = url.find_param(@query, "card") is not none

fn link_to_card() -> Text {
  gift = Gift { paper: game.current, look: game.look }
  "{window.location.origin}{window.location.pathname}?{gift.query()}"
}

fn download_card() {
  picture = document.query_selector("#card") else return
  markup = blank_out_controls(XMLSerializer().serialize_to_string(picture))
  Files.download(Files.from_bytes("snowflake.svg", "image/svg+xml", markup))
}

// Pasted wording can have characters that XML forbids, and one of them would spoil the whole file.
fn blank_out_controls(markup: Str) -> Text {
  var clean = ""
  for character in markup.chars {
    if character < ' ' or character is '\u{fffe}' | '\u{ffff}' {
      clean.push(' ')
    } else {
      clean.push_char(character)
    }
  }

  clean
}

type Copying = idle | copied | refused(address: Text)

pub view SendButtons() {
  var copying = Copying.idle

  // A link that was copied earlier has the old wording, or the old lace.
  task forget_link {
    restart on game.look, game.current

    copy_link.stop()
    @copying = :idle
  }

  action copy_link() {
    skip if running

    address = link_to_card()
    @copying = if await Clipboard.write(address) { :copied } else { :refused(address) }
  }

  <div class="buttons">
    <button class="primary onward" on.click={copy_link()}>
      <Icon name={icons.link}/>"Copy link"
    </button>
    <button class="onward" on.click={download_card()}><Icon name={icons.download}/>"Save"</button>
    <button class="onward" on.click={Window.print()}><Icon name={icons.printer}/>"Print"</button>
  </div>
  <p id="copying" role="status">
    match @copying {
      :idle => "The link holds the whole card."
      :copied => "Copied. Paste it to a friend."
      :refused(address) => <label>
        "Your browser wouldn't copy it, so here it is." <input readonly value={address}/>
      </label>
    }
  </p>
}

fn close_card() { router.push("?") }

// This is the paper that the player last chose to replace.
var to_replace: Paper? = none

action take_on(gift: Gift) {
  skip if running

  game.catch_up()
  own = copy game.current
  @to_replace = own
  if own.wedge != gift.paper.wedge {
    if has_work_on(own) and not await agrees_to_replace() { return }
    if not game.start_over(own, gift.paper.wedge) { return }
  }

  game.unfold()
  close_card()
}

task drop_stale_question {
  restart on game.current

  if @to_replace != game.current { take_on.stop() }
}

fn agrees_to_replace() -> Bool {
  await dialog.confirm(
    "Replace your own snowflake?",
    detail: "These letters will take the place of yours, and of any words that you've found.",
    accept: "Replace it",
    is_destructive: true,
  )
}

// Looking at someone's card leaves the player's own paper as it was.
pub view ReceivedCard() {
  if link.gift_in(@query) is some(gift) {
    <div class="workbench"><Card paper={gift.paper} look={gift.look}/></div>
    <aside class="panel">
      <hgroup>
        <h2>"A card for you"</h2>
        <p>
          "This snowflake was cut from a word hunt. Its maker traced words on a mirrored sheet of "
          "letters, snipped away the rest, and scored "
          <b id="to-beat">"{Score(gift.paper).total()}"</b>
          ". Can you do better?"
        </p>
      </hgroup>
      if not gift.is_all_of(@query) {
        <p id="damaged">"Part of its link couldn't be read, so this isn't the whole card."</p>
      }
      <button class="primary onward" on.click={take_on(gift)}>"Hunt on the same sheet"</button>
      <button class="onward" on.click={close_card()}>"Make my own"</button>
    </aside>
  } else {
    <div class="workbench">
      <h2>"This card melted on the way"</h2>
      <p>"Part of its link is missing, so ask for it to be sent again."</p>
      <button class="primary onward" on.click={close_card()}>"Make my own"</button>
    </div>
  }
}
