import ./words

fn stitch(edit end: LooseEnd, cut: Cut, turn: Str) -> List<Text> {
  end.stitch(cut, words.of_turn(turn)).map(paragraph => paragraph.join(" "))
}

test "a paragraph that crosses a join is released whole, with the overlap in it once" {
  var end = LooseEnd {}
  expect stitch(edit end, Cut {}, "Order.\nI beg to move that") == []
  expect stitch(edit end, Cut { skipped: 3 }, "to move that we adjourn.\nThe Eyes have")
    == ["Order."]

  settled = Cut { replaced: 2, wording: ["Ayes", "have"], skipped: 3 }
  expect stitch(edit end, settled, "The Ayes have it.") == ["I beg to move that we adjourn."]
  expect end.tie_off().map(paragraph => paragraph.join(" ")) == ["The Ayes have it."]
  expect end.tie_off().is_empty()
}

test "a paragraph is released once 300 words of its turn have followed it" {
  (following, released) = each((299, 0), (300, 1))
  var end = LooseEnd {}
  expect stitch(edit end, Cut {}, "Order.\n{"hear ".repeat(following)}").size == released
}
