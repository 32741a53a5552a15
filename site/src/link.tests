import ./helpers { area, flake, paper_with, snow, with_aside, written }

expect gift_in("") is none and gift_in("card=snowflakewinterice") is none
expect gift_in("card={written(".snow")}") is none

test "a link carries every word and the choice of lace, and is noticed if it's cut short" {
  paper = with_aside(paper_with([snow(), flake(), area()]), each("snow", "area", "flake area"))
  gift = Gift { paper, look: Design {} }
  query = gift.query()
  expect gift_in(query) == gift
  for size in 0..query.size {
    received = gift_in(query[..size]) else continue
    expect not received.is_all_of(query[..size])
  }
}

test "a link carries any wording, up to the length that a card allows" {
  paper = paper_with([snow()])
  gift = Gift {
    paper,
    look: Design { greeting: "a&b=c #1 + 100% ☃", signature: "Zoë", colors: :spruce },
  }

  expect gift_in(gift.query()) == gift
  wordy = Gift { paper, look: Design { greeting: "é".repeat(99) } }
  expect gift_in(wordy.query())?.look.greeting == "é".repeat(40)
}

test "no link passes for a whole card once its end is cut off" (look: Design, has_more: Bool) {
  paper = paper_with(if has_more { [snow(), flake(), area()][..] } else { [snow()][..] })
  query = Gift { paper, look }.query()
  for size in 0..query.size {
    received = gift_in(query[..size]) else continue
    expect not received.is_all_of(query[..size])
  }
}
