import ./helpers { area, at, sample_letters, snow }

expect Wedge(sample_letters).text() == sample_letters
expect Wedge("a?Bc").text() == "a__c______________"
expect Wedge("x".repeat(40)).text() == "x".repeat(18)
expect Wedge(sample_letters).read_along(area().cells) == "area"

test "a letter that's written shows in all of its copies" {
  var wedge = Wedge(sample_letters)
  wedge.write(9, 'z')
  expect sheet.cells.count(cell => wedge.letter_at(cell) == 'z') == 12
  expect wedge.letter_at(at(-1, -6)) == 'z'
}

test "nothing can be read through a blank" {
  var wedge = Wedge(sample_letters)
  wedge.write(2, none)
  expect wedge.read_along(snow().cells) is none
}
