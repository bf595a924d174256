import random

// Tries each start in turn, with a whole table of scores for each.
fn plain_best(earlier: [WordNumber], later: [WordNumber], points: [Points]) -> Alignment {
  var found = List<Alignment>()
  for start in 0..=earlier.size {
    var row = List.filled_by(later.size + 1, n => -n)
    for word in earlier[start..] {
      var next: List<Int> = [row[0] - 1]
      for j, other in later {
        paired = row[j] + if word == other { Int(points[j]) } else { -1 }
        next.push(max(paired, max(row[j + 1], next[j]) - 1))
      }

      row = next
    }

    for opening, score in row {
      found.push(Alignment { ending: earlier.size - start, opening, score })
    }
  }

  found.max_by(it => (it.score, it.opening, it.ending)) else never
}

test "the best alignment is the one that the plain way finds" (a: List<u8>, b: List<(u8, Bool)>) {
  vocabulary = each(2, 5, 30)
  earlier = a.map(n => WordNumber(Int(n) % vocabulary))
  later = b.map(it => WordNumber(Int(it.0) % vocabulary))
  points = b.map(it => Points(if it.1 { 2 } else { 0 }))
  expect best(earlier, later, points) == plain_best(earlier, later, points)
}

type Length = Int where 0 <= it <= 200

test "the words in common are as many as the plain way finds" (sizes: (Length, Length), seed: u32) {
  var rng = random.new(seed)
  vocabulary = each(1, 3, 50)
  earlier = List.filled_by(sizes.0, _ => WordNumber(rng.below(vocabulary)))
  later = List.filled_by(sizes.1, _ => WordNumber(rng.below(vocabulary)))

  var row = List.filled(later.size + 1, 0)
  for word in earlier {
    var next: List<Int> = [0]
    for j, other in later {
      next.push(if word == other { row[j] + 1 } else { max(row[j + 1], next[j]) })
    }

    row = next
  }

  expect words_in_common(earlier, later) == row[later.size]
}
