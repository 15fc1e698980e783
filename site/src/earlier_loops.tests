test "each loop is listed once, with the newest first, and an example isn't" {
  var earlier = EarlierLoops()
  for hoops in [12, 13, 14, 13] { earlier.keep(Design { hoops }) }
  for example in Example.all { earlier.keep(example.design()) }
  expect earlier.all.map(design => Int(design.hoops)) == [13, 14, 12]
}

expect name_of(Design {}) == "No pins"
expect name_of(Example.valentine.design()) == "Heart, Line"
