fn seen(word: Str, our_end: End) -> Text {
  mark = Mark.parse(word) else return "not a mark"
  mark.seen_from(our_end).title()
}

test "a team at the near end sees what the scout sees" {
  expect seen("a1", :near) == "our back left"
  expect seen("b2", :near) == "our middle center"
  expect seen("c4", :near) == "their front right"
  expect seen("A6", :near) == "their back left"
}

test "a team at the far end sees the court turned round" {
  expect seen("a1", :far) == "their back right"
  expect seen("b2", :far) == "their middle center"
  expect seen("c4", :far) == "our front left"
  expect seen("a6", :far) == "our back right"
}

test "the net and out are the same from both ends" {
  end = each(End.all)
  expect seen("net", end) == "the net" and seen("OUT", end) == "out"
}

expect Mark.parse(each("", "a", "a0", "a7", "d1", "a11", "1a", "é")) is none
