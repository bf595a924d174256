fn replaced(text: Str, wrong: Str, right: Str) -> (Text, Int) {
  result = Spellings { wrong, right }.replace_in(text)
  (result.text, result.matches)
}

test "only whole words match, with the same capitals and accents" {
  expect replaced("Lind, Lind's, (Lind) Berg-Lind, Lindqvist, lind, Lindé, Lind2", "Lind", "Lund")
    == ("Lund, Lund's, (Lund) Berg-Lund, Lindqvist, lind, Lindé, Lind2", 4)
  expect replaced("éLind 2Lind Lindя Lind٣ 林Lind", "Lind", "Lund").1 == 0
  expect replaced("“Lind”—Lind_\u{a0}Lind", "Lind", "Lund") == ("“Lund”—Lund_\u{a0}Lund", 3)
  expect replaced("", "Lind", "Lund") == ("", 0)
}

test "an accent that's typed by itself is part of its letter" {
  expect replaced("Linde\u{301} e\u{301}Linde Linde", "Linde", "Lund")
    == ("Linde\u{301} e\u{301}Linde Lund", 1)
  expect replaced("राम रामा", "राम", "श्याम") == ("श्याम रामा", 1)
  expect replaced("❤\u{fe0f}Lind", "Lind", "Lund") == ("❤\u{fe0f}Lund", 1)
}

test "matches go from left to right, and what's put in isn't searched again" {
  expect replaced("Berg and Berg\nno no no", "Berg", "van der Berg")
    == ("van der Berg and van der Berg\nno no no", 2)
  expect replaced("no no no", "no no", "aye") == ("aye no", 1)
  expect replaced("Arno no no", "no no", "aye") == ("Arno aye", 1)
  expect replaced("(a)(a)", "(a)", "b") == ("bb", 2)
}

test "spaces are dropped from a spelling's ends, and from nowhere else" {
  expect replaced(" Ms  Okafo\r\n\nMs Okafo\tMs\nOkafo ", "\u{a0}Ms Okafo ", " Ms  Okafor\n")
    == (" Ms  Okafo\r\n\nMs  Okafor\tMs\nOkafo ", 1)
}

test "a spelling is one line of 1 to 100 characters" {
  refused: List<Text> = [
    "",
    "   ",
    "\u{a0}",
    "é".repeat(101),
    "Ms\nOkafo",
    "Ms\rOkafo",
    "Ms\u{2028}Okafo",
  ]
  expect refused.all(text => Spelling.of(text) is none)
  expect Spelling.of(" {"é".repeat(100)} ") is not none
}

// So few characters make matches, overlaps and near misses common.
table Sign | text: Str | is_in_words: Bool {
  a        | "a"       | true
  accented | "á"       | true
  digit    | "7"       | true
  space    | " "       | false
  dash     | "—"       | false
}

fn written(signs: [Sign]) -> Text { signs.map(sign => sign.text).join("") }

fn has_whole(text: [Sign], name: [Sign], at: Int) -> Bool {
  text[at..].starts_with(name)
    and (at == 0 or not text[at - 1].is_in_words)
    and text.get(at + name.size)?.is_in_words != true
}

fn plainly_replaced(text: [Sign], wrong: [Sign], right: [Sign]) -> (Text, Int) {
  var out = "", count = 0, at = 0
  while at < text.size {
    is_right_already = List.filled_by(at + 1, from => from).any(from => {
      has_whole(text, right, from) and at + wrong.size <= from + right.size
    })

    if has_whole(text, wrong, at) and not is_right_already {
      out.add(written(right))
      count += 1
      at += wrong.size
    } else {
      out.add(text[at].text)
      at += 1
    }
  }

  (out, count)
}

test "replacing agrees with a plain reading of the rules" (start: List<Sign>, end: List<Sign>) {
  wrong: List<Sign> = each([:a], [:accented], [:dash], [:a, :space, :a], [:dash, :a, :dash])
  right: List<Sign> =
    each([:digit], wrong + [:space] + wrong, [:digit, :space] + wrong, wrong + [:dash, :digit])
  for text in [start + end, start + right + end] {
    expect replaced(written(text), written(wrong), written(right))
      == plainly_replaced(text, wrong, right)
  }
}
