// Sending the card, as a link, a file or a print.
import browser
import icons { Icon }
import ./address
import ./game
import ./link { Gift }

fn download_card() {
  picture = document.query_selector("#card") else return
  markup = blank_out_controls(XMLSerializer().serialize_to_string(picture))
  Files.download(Files.from_bytes("snowflake.svg", "image/svg+xml", markup))
}

// Pasted wording can have characters that XML forbids, and one of them would spoil the whole file.
fn blank_out_controls(markup: Str) -> Text {
  var clean = ""
  for character in markup.chars {
    if character < ' ' or character is '\u{fffe}' | '\u{ffff}' {
      clean.push(' ')
    } else {
      clean.push_char(character)
    }
  }

  clean
}

type Copying = idle | copied | refused(link: Text)

pub view SendButtons() {
  var copying = Copying.idle

  // A link that was copied earlier has the old wording, or the old lace.
  task forget_link {
    restart on game.look, game.current

    copy_link.stop()
    @copying = :idle
  }

  action copy_link() {
    skip if running

    to_copy = address.link_to(Gift { paper: game.current, look: game.look })
    @copying = if await Clipboard.write(to_copy) { :copied } else { :refused(to_copy) }
  }

  <div class="buttons">
    <button class="primary onward" on.click={copy_link()}>
      <Icon name={icons.link}/>"Copy link"
    </button>
    <button class="onward" on.click={download_card()}><Icon name={icons.download}/>"Save"</button>
    <button class="onward" on.click={Window.print()}><Icon name={icons.printer}/>"Print"</button>
  </div>
  <p id="copying" role="status">
    match @copying {
      :idle => "The link holds the whole card."
      :copied => "Copied. Paste it to a friend."
      :refused(to_copy) => <label>
        "Your browser wouldn't copy it, so here it is." <input readonly value={to_copy}/>
      </label>
    }
  </p>
}
