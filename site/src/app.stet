import icons { Icon }
import ./lettering { Lettering }

fn press_key(event: KeyEvent) {
  if event.in_text_field or event.ctrl or event.meta or event.alt { return }
  lettering.press_key(event.key)
}

view Page() {
  <div class="page dark" on.keydown={press_key(event)}>
    <header>
      <h1><Icon name={icons.snowflake}/>"The Lettered Snowflake"</h1>
    </header>
    <main><Lettering/></main>
  </div>
}
