test "a condition that turns a member away goes first, unless it's already in the batch" {
  var clues = Clues()
  for failed in [3, 5, 7] { expect not meets_all(9, edit clues, 2, at => at != failed) }
  expect clues == [7, 5, 3]
  expect not meets_all(9, edit clues, 2, at => at != 5) and clues == [7, 5, 3]
  expect not meets_all(9, edit clues, 2, at => at != 3) and clues == [3, 7, 5]
  expect meets_all(9, edit clues, 2, _ => true) and clues == [3, 7, 5]
}
