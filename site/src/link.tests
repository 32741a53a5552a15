import ./helpers { paper_with, snow }

expect gift_in("") is none and gift_in("card=snowflakewinterice") is none

test "a link carries any wording, up to the length that a card allows" {
  paper = paper_with([snow()])
  gift = Gift {
    paper,
    look: Design { greeting: "a&b=c #1 + 100% ☃", signature: "Zoë", colors: :spruce },
  }

  expect gift_in(gift.query()) == gift
  wordy = Gift { paper, look: Design { greeting: "é".repeat(99) } }
  expect gift_in(wordy.query())?.look.greeting == "é".repeat(40)
}
