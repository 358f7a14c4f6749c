test "columns have their usual width while the figures fit" {
  rows: List<[Text; 3]> = [["PIECES", "Top", "Slope"], ["Run 2", "-3937 1/8", "1:33333.33"]]
  expect line_up(rows)
    == ["PIECES              Top      Slope", "Run 2         -3937 1/8 1:33333.33"]
}

test "a wide figure takes room from the narrow columns" {
  rows: List<[Text; 7]> = [
    ["POSTS", "Number", "From left", "From wall", "Ground", "To deck", "To rail"],
    ["Landing 1", "1", "110", "0", "-393700 3/4", "787401 1/2", "787436 1/2"],
  ]
  expect line_up(rows) == [
    "POSTS      Number  From left  From wall       Ground     To deck     To rail",
    "Landing 1       1        110          0  -393700 3/4  787401 1/2  787436 1/2",
  ]
}

test "figures that are too wide for any page are still kept apart" {
  wide = "9".repeat(40)
  rows: List<[Text; 3]> = [["Total", wide, wide]]
  expect line_up(rows) == ["Total {wide} {wide}"]
}
