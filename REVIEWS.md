# Reviews

## 2027-01-09, at 9dd6c7f: no bug found

I played the built page in Chromium, with a mouse, keys and emulated touch. I didn't try a real phone, a printer or another browser.

- **Random play:** 1,800 steps on six sheets, at Trace and at the card, against a model written afresh. The words, cells, score, typed trails, "Lacier", "Fuller", warnings, Undo, Redo and reloads all agreed with it. So did the link, the file and a second tab, on 91 cards.
- **The largest sheets that I could find:** `sparmpersoteastslt` hides 308 words, and `ntrassesaresessass` has 4,973 trails for ASSESSES. With nearly every word found, a hint, a whole typed word or a choice of lace took under a second.
- **Sending:** 18 odd greetings (markup, emoji, control characters, right to left), an input method that runs past the limit, bad escapes in a link, a link cut at each character, and printing to PDF.
- **The page:** eight sizes of screen with 52 words, double clicks, a frozen tab, the Back button, and replacing work and getting it back.

### For the owner to decide

I saw each of these. None breaks SPEC.md or README.md, but each could hurt a player.

1. **Undo is the only guard on a changed letter, and it's easily ended.** Find SNOW, go to Letter and press X. SNOW goes with no question, and the page says that Undo brings it back. Click "Trace" in a second tab, and it no longer does. A reload ends Undo too. Should it last longer, or should a letter that costs words ask first?
2. **"Replace your own snowflake?" stays up after another tab has saved,** unlike the other two questions. With words of your own, open a friend's link in two tabs, and click "Hunt on the same sheet" in both. Agree in one, and find two words. Agreeing in the other then wipes those two, though the letters are the same. Undo brings them back.
3. **The warning at the card gives advice that's hard to follow there.** Snip SNOW, FLAKE, WINTER and ICE, and untick WINTER. It says to trace a word or "set aside the words that are loose", but the card has no tracing and marks no word as loose.
4. **A saved word that can't be read is lost at the next change,** and one click of "Lacier" at the card is enough. There's a notice until then, but it doesn't name the word. This matters only if words are ever taken out of the list.
5. **A link has no checksum.** With one whole word taken out of its middle, it showed a different card and no notice. Every link that was cut short did get one.
6. **Two tabs that keep a word in the same millisecond lose one of the two,** as they did 10 times in 10. It took a script to do that.

### Blemishes

- A greeting in Russian is drawn far too small. "С Новым годом и Рождеством, друзья!" gets size 13, less than the list of words below it, and fills under half of its line.
- A greeting of 25 plus signs, or 39 equals signs, runs off both edges of the card.
- On a screen 320 wide, the header is 11 pixels too wide, so the page scrolls sideways. It fits at 360.
- On A5 turned sideways, the print takes two pages. It takes one on A4 either way, and on upright A5, 5 by 7 and 4 by 6.
