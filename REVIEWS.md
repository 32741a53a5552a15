# Reviews

## 2027-01-09, at 9dd6c7f: no bug found

I played the built page in Chromium, with a mouse, keys and emulated touch. I didn't try a real phone, a printer or another browser.

- **Random play:** 1,800 steps on six sheets, at Trace and at the card, against a model written afresh. The words, cells, score, typed trails, "Lacier", "Fuller", warnings, Undo, Redo and reloads all agreed with it. So did the link, the file and a second tab, on 91 cards.
- **The largest sheets that I could find:** `sparmpersoteastslt` hides 308 words, and `ntrassesaresessass` has 4,973 trails for ASSESSES. With nearly every word found, a hint, a whole typed word or a choice of lace took under a second.
- **Sending:** 18 odd greetings (markup, emoji, control characters, right to left), an input method that runs past the limit, bad escapes in a link, a link cut at each character, and printing to PDF.
- **The page:** eight sizes of screen with 52 words, double clicks, a frozen tab, the Back button, and replacing work and getting it back.

### For the owner to decide

I saw each of these. None breaks SPEC.md or README.md, but each could hurt a player.

1. **Undo is the only guard on a changed letter, and it's easily ended.** Find SNOW, go to Letter and press X. SNOW goes with no question, and the page says that Undo brings it back. Click "Trace" in a second tab, and it no longer does. A reload ends Undo too. Should it last longer, or should a letter that costs words ask first?
2. **"Replace your own snowflake?" stays up after another tab has saved,** unlike the other two questions. With words of your own, open a friend's link in two tabs, and click "Hunt on the same sheet" in both. Agree in one, and find two words. Agreeing in the other then wipes those two, though the letters are the same. Undo brings them back.
3. **The warning at the card gives advice that's hard to follow there.** Snip SNOW, FLAKE, WINTER and ICE, and untick WINTER. It says to trace a word or "set aside the words that are loose", but the card has no tracing and marks no word as loose.
4. **A saved word that can't be read is lost at the next change,** and one click of "Lacier" at the card is enough. There's a notice until then, but it doesn't name the word. This matters only if words are ever taken out of the list.
5. **A link has no checksum.** With one whole word taken out of its middle, it showed a different card and no notice. Every link that was cut short did get one.
6. **Two tabs that keep a word in the same millisecond lose one of the two,** as they did 10 times in 10. It took a script to do that.

### Blemishes

- A greeting in Russian is drawn far too small. "С Новым годом и Рождеством, друзья!" gets size 13, less than the list of words below it, and fills under half of its line.
- A greeting of 25 plus signs, or 39 equals signs, runs off both edges of the card.
- On a screen 320 wide, the header is 11 pixels too wide, so the page scrolls sideways. It fits at 360.
- On A5 turned sideways, the print takes two pages. It takes one on A4 either way, and on upright A5, 5 by 7 and 4 by 6.

## 2027-01-09, at d7df5a9: two bugs

I looked where the review above didn't, on the released page in Chromium, with a mouse, keys and emulated touch. I didn't try a real phone or another browser.

- **Tracing on a page that's been scrolled,** at nine sizes of screen, which found bug 1. "Lacier", a tick box and a letter key stayed still at each position that I tried on a phone.
- **The word list,** which I read through, and which has bug 2. None of its misspellings is on a sample.
- **Storage** that's blocked, full, cut short or holds an unknown stage or color. Each gave a notice, and the game went on.
- **The slowest sheet that I could find, with its long words still unfound.** `strassesaresessass` has 10,682 trails. Hint took 1.1 s at worst, or 4.8 s with the processor slowed four times.
- **Other input:** Undo's keys with Caps Lock, a Russian layout, and the focus on a tick box, a disabled button or the greeting. Also double clicks that land on an eraser, and leaving a friend's card while its question is up. None went wrong.

### Bugs

1. **On a page that's scrolled a little, the sheet jumps when it's touched, and the wrong cells are traced.**
   - **Input:** On a touch screen of 390 by 664, in a fresh browser, tap "Unfold the sheet". Scroll down 120 pixels, which just hides the header and shows the whole sheet, the score and "Hint" together. Drag down the upper spine from F to the E in the middle.
   - **Right answer:** "FLAKE scores 4.", as it does when scrolled by 100. Those are the cells that the player dragged across, and README.md says that a dragged trail stays as it was made.
   - **What it did:** The sheet jumped up 32 pixels, more than a cell, as the finger landed, and the page said "FLAKEK isn't in the word list." It jumped back on release, so each new try failed too. Of the sample's 52 words, each dragged through the cells where they were shown, none was kept, against all 52 when scrolled by 100. Four drags kept another word: FLEE scored as FLARE, FLAK as FLAKE, LEA as LARK and ALEE as ARE. A first tap jumps the sheet too, and one that slips by a pixel gets "A word needs at least 3 letters."
   - **Where:** At any scroll from 109 to 149 pixels on that screen, and much the same at 390 by 800, 844 by 390 and 820 by 1100. With a mouse at 1280 by 500, it jumps 25 pixels when scrolled by 140 to 170.
2. **Five misspellings count as words, and Hint teaches them.**
   - **Input:** In a fresh browser, type `controledxxxxlxxxx` on the wedge, and unfold it. Click "Hint" nine times. Type CONTROLLED and press Enter, and then CONTROLED.
   - **Right answer:** CONTROLED is refused and never hinted. README.md calls the list English words, and allows for real ones being left out, but not for false ones being in.
   - **What it did:** Hint spelled out C O N T R O L E D. CONTROLLED was refused, CONTROLED scored 16, and the card printed it under the greeting.
   - **The others:** FORGETING on `forgetingxxxxtxxxx`, BELIING on `beliingxxxyxxxxxxx` and LOCHES on `lochesxxxxxsxxxxxx` were hinted and scored too, and CONTROLING is in the list. FORGETTING, BELYING, LOCHS and CONTROLLING aren't. Taking words out of the list brings up point 4 above.

### For the owner to decide

1. **Some everyday words are refused.** README.md allows that, but a player will meet it on the samples: HERO and CONTENT can be traced on the third, and SLIGHT on the last. The list has HEROES, CONTENTED and MESSY, but not HERO, MESS, HEARD, BROUGHT, TAUGHT, KNIVES or SHELVES.
2. **On a phone held sideways, "Hint" seems to do nothing.** At 844 by 390, with the button in view, its letters and its ring are more than 200 pixels above the top of the screen. Each further tap gives away another letter unseen.

### Blemishes

- With the system's light high-contrast colors, the names of the current stage and the chosen color vanish, the other swatches are blank, and the kept cells are white on white.
