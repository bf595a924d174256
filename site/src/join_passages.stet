// The three passages on a join's screen.
must only panic explicitly

import ../../share/differences { Side, Stretch }
import ../../share/joins { Excerpt }
import ../../share/words { Word }

// One turn's version of the overlap. While it `is_open`, an editor can choose its readings and say
// how much of the turn the overlap covers.
pub view Version(
  side: Side,
  turn: Int,
  reporter: Text,
  context: List<Word>,
  stretches: List<Stretch>,
  readings: Map<Int, Side>,
  turn_size: Size,
  is_open: Bool,
  on.choose: List<Int>,  // The numbers of the differences in which this side is taken.
  on.resize: Size,
) {
  live numbers = stretches.filter_map(stretch => stretch.difference)
  live size = stretches.flat_map(stretch => stretch.reading(side)).size

  <div class="card version {side.name}">
    <div class="row">
      <h2 class="eyebrow">
        if side is :earlier { "End of turn {turn}" } else { "Start of turn {turn}" }
      </h2>
      <span class="muted">{reporter}</span>
      if is_open and not @numbers.is_empty() {
        <button class="small end" on.click={on.choose(@numbers)}>
          "Take all from turn {turn}"
        </button>
      }
    </div>
    <p class="passage">
      if side is :earlier { <span class="context">"… {printed(context)} "</span> }
      for i, stretch in stretches key i {
        if stretch.difference is some(number) {
          <Reading
            number={number}
            passage={stretch.reading(side)}
            is_chosen={stretch.chosen_side(readings).map(chosen => chosen == side)}
            is_fixed={stretch.is_fixed}
            disabled={not is_open or stretch.is_fixed}
            on.click={on.choose([number])}
          />
        } else {
          {printed(stretch.earlier)}
        }
        " "
      }
      if side is :later { <span class="context">"{printed(context)} …"</span> }
    </p>
    if is_open {
      <label class="extent">
        "Words of turn {turn} in the overlap"
        <input
          type="number"
          min="0"
          max={turn_size}
          value={@size}
          on.change={on.resize(value.clamp(0, turn_size))}
        />
      </label>
    }
  </div>
}

// `is_chosen` is none until either reading has been.
view Reading(number: Int, passage: List<Word>, is_chosen: Bool?, is_fixed: Bool, ...button) {
  live text = if passage.is_empty() { "(nothing)" } else { printed(passage) }

  <button
    class="plain reading"
    class.fixed={is_fixed}
    class.rejected={is_chosen == false}
    aria-pressed={is_chosen == true}
    aria-label="Difference {number}: {@text}"
    ...
  >
    <sup>"{number}"</sup>
    {@text}
  </button>
}

// Until there's a whole `wording`, this has a blank for each difference that's undecided.
pub view Preview(
  excerpt: Excerpt,
  wording: List<Word>?,
  stretches: List<Stretch>,
  readings: Map<Int, Side>,
) {
  <p class="passage preview">
    <span class="context">"… {printed(excerpt.before)} "</span>
    if wording is some(whole) {
      "{printed(whole)} "
    } else {
      for i, stretch in stretches key i {
        if stretch.chosen(readings) is some(chosen) {
          {printed(chosen)}
        } else {
          <span class="blank">"{stretch.difference else 0}"</span>
        }
        " "
      }
    }
    <span class="context">"{printed(excerpt.after)} …"</span>
  </p>
}

fn printed(passage: [Word]) -> Text { passage.join(" ").replace(words.paragraph_break, "¶") }
