# Notes

## Open questions
Each says what the app does today.

- **Which overlap should be offered when a long passage really is said twice,** as in two divisions with the same names, one in each turn? The long one. The join is disputed, but taking it as offered would drop the second division, so the editor has to shorten the overlap.
- **Should the second join after a reopening show the close's break too,** where the turn between them is so short that the break is in its passage? It may not, though the record has the break.

## Rules that always hold

### Who may see and do what
- **The public** needs no account. They read what has been released, and learn nothing of any other text.
- **A reporter** is invited by an editor. They see the rota, their own turns and every filed turn. They can change only their own turns, and only until those are approved.
- **An editor** opens and closes sittings, plans the rota, reads and corrects any turn that isn't approved, sends turns back, settles joins, approves turns and publishes corrections. Nobody else does. An editor may take a turn and approve it too.
- **An admin** is an editor who also gives out roles.
- **A send-back note** reaches only the turn's present reporter, editors and admins, so it goes with a turn that's handed over. The board shows the whole desk that a turn was sent back.

### The record
- Words in an agreed overlap appear exactly once.
- However long an overlap is, taking either turn's readings as offered prints it once.
- No word outside an overlap is dropped, repeated or moved.
- The record never runs past a turn that's missing or not approved, or past a disputed join.
- A released paragraph keeps its number and its words for good. Each day's numbers run from 1 with no gaps.
- An approved turn never changes, and nor does a join that's in the record. An approval can't be taken back, so a mistake that reaches the public gets a dated correction under its paragraph.
- A date has one sitting, so a date and a paragraph number make a citation.
- Nobody approves, settles or overwrites words that have changed since they saw them.

## Other rules that people will notice
- A join is agreed, and needs no editor, when one turn ends with exactly the five or more words that the next begins with. If repeated words let the two line up in another way too, on three or more words, it's disputed. So is a list whose lines look alike, such as a roll call, which is shown lined up by the words that tell its lines apart.
- A different comma, capital or paragraph break is a disagreement.
- A join is judged and shown with the earlier turn as the record will have it, so with any wording that was settled at its start. The first join therefore decides a word that both overlaps of a short turn have, and the second can't change it.
- An overlap is found however long it is, with or without differences. A join isn't agreed on a few words if its turns nearly line up on many more.
- A settlement can reword only the last 300 words of the earlier turn, and none that the join before it has used. After a close it can reword none. A paragraph break counts as a word.
- A difference that touches any other words keeps the earlier turn's reading. Both readings are shown, but it offers no choice, and "Take all" passes over it. The screen says why, and that a correction can put it right once it's public. The join still has to be settled.
- A wording can have up to 20,000 characters, counted from where it first departs from the earlier turn.
- The record holds back the words that a settlement can reword, with the paragraph that they begin in, until the next turn is stitched on or the sitting is closed. So the public is 300 words, or about two minutes, behind the latest stitched turn.
- A settlement stands while the overlap and the twelve words on each side of it stay as they were, whether a reporter or the join before would change them. Otherwise the join is disputed again.
- An editor can overrule an agreed join until it's in the record. Turns that don't overlap are disputed.
- Each line of a turn is a paragraph. Headings and bracketed events are numbered too. The time beside a paragraph is the start of the turn in which it began. If it begins in an editor's wording, that may be either turn of the join.
- A turn has up to 20,000 characters, and can't be filed empty. A filed turn stays filed when it's changed, and one that's sent back has to be filed again.
- A turn that's handed to another reporter takes its text along. Only empty turns at the end of the rota can be removed, along with any settlement of their joins, and only a sitting with no turns can be discarded.
- A sitting can be opened for any date, and the public sees it once it has a paragraph. Its title can be changed at any time.
- A sitting can be closed once every turn is stitched. It can be reopened for more turns, which start a new paragraph. The first join then shows that break, and goes on showing it once it's stitched, unless a version that didn't record closes stitched it.
