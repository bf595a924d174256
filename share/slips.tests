test is_like {
  "Ms Okafor", "Ms Okafor"  => true
  "mS OKAFOR", "Ms Okafor"  => true
  "ms okafo", "Ms Okafor"   => true
  "s Okafor", "Ms Okafor"   => true
  "Ms Okafor ", "Ms Okafor" => true
  "MME ÉMILE", "Mme émilé"  => true
  "Ms Okafro", "Ms Okafor"  => false
  "Ms Okaf", "Ms Okafor"    => false
  "", "X"                   => true
}

// So few characters make near misses common.
table Sign | text: Str | letter: Int {
  a        | "a"       | 0
  big_a    | "A"       | 0
  accented | "á"       | 1
  space    | " "       | 2
}

type Signs = List<Sign> where it.size <= 5

fn distance(a: [Sign], b: [Sign]) -> Int {
  if a.is_empty() or b.is_empty() { return a.size + b.size }
  changed = distance(a[1..], b[1..]) + if a[0].letter == b[0].letter { 0 } else { 1 }
  min(changed, 1 + min(distance(a[1..], b), distance(a, b[1..])))
}

test "a label is like just those within one slip, and its halves lead to it" (a: Signs, b: Signs) {
  (typed, label) = (a.map(it => it.text).join(""), b.map(it => it.text).join(""))
  expect is_like(typed, label) == (distance(a, b) <= 1)
  expect distance(a, b) > 1 or halves_to_seek(typed).any(half => halves_of(label).has(half))
}
