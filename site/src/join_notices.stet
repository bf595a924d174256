// What a join's screen points out, above the two versions.
import ../../share/differences { Stretch }
import ../../share/edges { Edge }
import ../../share/loose_ends
import ../../src/settling { ShownJoin }
import ./join_choices { choices_at }

// Says so if the words that should be at this edge of the overlap are elsewhere, and offers to move
// it to them. `number` is that of the later turn.
pub view StrayEdge(edge: Edge, join: ShownJoin, number: Int, choices: choices_at) {
  live found = edge.stray(join.versions.earlier, join.versions.later, choices.overlap)

  stray = @found else return
  (turn, which, other) = if edge is :start {
    (number, "first", number - 1)
  } else {
    (number - 1, "last", number)
  }

  <p class="alert warning stray-edge">
    <span>
      "Turn {turn}'s {which} words, “{stray.sought.join(" ")}”, are elsewhere in turn {other}, and not where this overlap {edge.name}s."
    </span>
    // Moving an edge starts the join over, which mustn't lose a wording that was typed.
    <button
      class="small"
      disabled={choices.by_hand is not none}
      on.click={choices.start_over(edge.moved(choices.overlap, stray))}
    >
      "Move the overlap's {edge.name} there"
    </button>
  </p>
}

// Says why the first few differences offer no choice, if any don't. `turn` is the earlier one.
pub view FixedDifferences(stretches: List<Stretch>, join: ShownJoin, turn: Int) {
  count = stretches.count(it => it.is_fixed)

  if count == 0 { return }

  reach =
    "This join can reword only the last {join.rewordable.with_noun("word", "words")} of turn {turn}"

  <p class="alert">
    <span>
      if count == 1 { "Difference 1 keeps" } else { "Differences 1 to {count} keep" }
      " turn {turn}'s reading. "
      if join.follows_close {
        "This join can't reword turn {turn}, since the sitting was closed after it."
      } else if join.rewordable < loose_ends.reach {
        "{reach}, since the join before it has used the rest."
      } else {
        "{reach}, since the rest may be public already."
      }
      " Once it's public, a correction is the way to put it right."
    </span>
  </p>
}
