# Notes

## Open questions
There are none.

## Rules that always hold

### Who may see and do what
- **The public** needs no account. They read what has been released, and learn nothing of any other text. A member with no released speech isn't listed, and their address is answered as one for no member is.
- **A reporter** is invited, and can be disabled, by an editor. They see the rota, the roll and its past labels, their own turns and every filed turn. They can change only their own turns, and only until those are approved.
- **An editor** opens and closes sittings, plans the rota, reads and corrects any turn that isn't approved, replaces a spelling throughout a sitting, sends turns back, settles joins, approves turns, publishes corrections and keeps the roll. Nobody else does. An editor may take a turn and approve it too.
- **An admin** is an editor who also gives out roles. Admins can demote or disable each other.
- **A send-back note** reaches only the turn's present reporter, editors and admins, so it goes with a turn that's handed over. The board shows the whole desk that a turn was sent back.

### Typing a turn
- The same keys give the same text in a turn, however slow its saves are, and in an outage too.

### The record
- Words in an agreed overlap appear exactly once.
- However long the overlap that's marked on a join's screen is, taking either turn's readings prints it once.
- No word outside the overlap that was agreed or marked is dropped, repeated or moved.
- The record never runs past a turn that's missing or not approved, or past a disputed join.
- A released paragraph keeps its number and its words for good. Each day's numbers run from 1 with no gaps.
- An approved turn never changes, and nor does a join that's in the record. An approval can't be taken back, so a mistake that reaches the public gets a dated correction under its paragraph.
- A date has one sitting, so a date and a paragraph number make a citation.
- Nobody approves, settles or overwrites words that have changed since they saw them.

### Replacing a spelling
- No character outside a match changes.
- Nothing that lies wholly inside the right spelling, where that already stands as whole words, is counted or replaced. What's only partly inside is a match.
- A replacement reaches neither an approved turn nor a wording that was settled at a join.
- The number that the editor is told is the number really replaced.
- A replacement that's refused or cancelled changes nothing.

### Members and their speeches
- No label is two members' on one date.
- Each released paragraph is in one speech at most.
- Changing the roll, or who's credited, never alters a released paragraph's words or number, or a published correction.
- A label that leaves the roll, by a removal or a change, marks a speaker for good, even if it was entered by mistake. So its leaving never adds a paragraph to another member's speeches. Any member can be given it again.
- A member whom any correction names stays on the roll.

## Other rules that people will notice

### Turns and sittings
- Each line of a turn is a paragraph. Headings and bracketed events are numbered too. The time beside a paragraph is the start of the turn in which it began. If it begins in an editor's wording, that may be either turn of the join.
- A turn has up to 20,000 characters, and can't be filed empty. A filed turn stays filed when it's changed, and one that's sent back has to be filed again.
- A save or a filing has the text as it was at the press. One that's pressed during another is sent after it. If that one fails, it may fail too, and the first reason is the one shown. The turn shows as not saved yet until they've all been answered, and then if anything was typed since.
- If the page is reloaded before a save is answered, and the save had arrived, any later typing is shown under the turn, to copy back in.
- A turn that's handed to another reporter takes its text along. Only empty turns at the end of the rota can be removed, along with any settlement of their joins, and only a sitting with no turns can be discarded.
- A sitting can be opened for any date, and the public sees it once it has a paragraph. Its title can be changed at any time.
- A sitting can be closed once every turn is stitched. It can be reopened for more turns, which start a new paragraph. The first join then shows that break, even once it's stitched. The second may not, if the turn between them is very short.

### Joins
- A join is agreed, and needs no editor, when one turn ends with exactly the five or more words that the next begins with. A different comma, capital or paragraph break is a disagreement. An editor can overrule an agreed join until it's in the record.
- An overlap is looked for however long it is. A join is disputed if its turns don't overlap, if they also line up in another way on three or more words, or if they nearly line up on many more. So is a list whose lines look alike, such as a roll call, which is shown lined up by the words that tell its lines apart.
- A join is judged and shown with the earlier turn as the record will have it, so with any wording that was settled at its start. The first join therefore decides a word that both overlaps of a short turn have.
- A settlement can reword only the earlier turn's last 300 words, counting paragraph breaks. It can't reword those that the join before has used, or any after a close. The record holds back the words that can be reworded, with the paragraph that they begin in, until the next turn is stitched or the sitting is closed. A difference in any other words is shown, but keeps the earlier turn's reading, even at "Take all". The screen says why and points to a correction, and the join still has to be settled.
- A wording can have up to 20,000 characters, counted from where it first departs from the earlier turn.
- A settlement stands while the overlap and the twelve words on each side of it stay as they were, whether a reporter, a replacement or the join before would change them. Otherwise the join is disputed again.
- An editor who is settling is told if the earlier turn's last three words are elsewhere in the later turn than where the overlap ends, and likewise for the later turn's first three and the overlap's start. Capitals, punctuation and paragraph breaks are ignored. The notice never stops a settlement.
- One press moves that edge to the nearest such place, counted as the overlap's size is, or to the longer overlap if two are as near. A dash or a heading's mark that both turns have there goes in too. The press drops any chosen readings, and waits until a wording by hand has been discarded.

### A misspelled name
- An editor gives the wrong spelling and the right one, from a sitting's board. Spaces and line endings at either end are dropped. Each then has to be one line of 1 to 100 characters, and they have to differ.
- Matching is exact, including capitals, accents and the spaces between words. A match has no letter or digit of any script just before or after it. An accent that's typed as a separate character is part of its letter.
- Matches are taken from left to right, and don't overlap. What's put in isn't searched again.
- Every turn of that sitting that isn't approved is changed, drafts included, as if it had been retyped. Its overlap with an approved turn may then be disputed.
- The editor is shown the matches in approved turns, and told that those need a correction. They're also shown each join whose settled wording has a match.
- The editor first sees each turn that has matches, and how many. If those numbers change before they confirm, or one of those turns is approved, they have to confirm again. Any other typing that's saved meanwhile is kept.
- If a turn would grow past 20,000 characters, the whole replacement is refused, naming the first such turn. The editor is told that in place of the numbers.

### The roll
- A member has a name, an optional seat and one or more labels, each of up to 100 characters. Two members may have the same name.
- A label is what's typed before the colon. It has no colon. Spaces are tidied when a member is saved, as they are in the record.
- A label may have a first date, a last date or both, inclusive, and the last can't be before the first. Giving it to a second member on any of those dates is refused, naming its holder.
- Members can be pasted a line each, as "name; seat; label". The seat may be left empty, and blank lines are passed over, though they're counted. One bad line refuses them all, and the first is named.
- A member can be changed at any time. The roll applies to days that are already published too.

### Whose words they are
- A paragraph's speaker is what's before its first colon, if that's a label that anyone has or had, apart from capitals and at most one character added, dropped or changed. That needs no space after the colon. Otherwise it's what's before the first colon and space, if that's a name or an office in capitals, of up to 16 words. A heading or a bracketed event has no speaker.
- A speech runs from a speaker, across joins and reopenings, until the next speech, a heading or the day's end. Events aren't part of it, and don't end it.
- It belongs to the member who has exactly that label on the sitting's date. Otherwise the speaker is unknown, and it's nobody's. So is text outside any speech.
- A correction may name the member who really spoke, except on a heading or an event. Its paragraph then begins a speech of theirs, whatever label it has or lacks. The latest correction that names anyone wins, and each shows the name as it was when published.

### Unknown speakers
- A turn's screen lists the unknown speakers in its saved text, and the board marks the turn for those who may read it.
- A join's screen lists those whose paragraphs have their first word in the wording, once every difference has been decided.
- They never stop a save, a filing or a settlement. The question before an approval names them.
- While the roll has no members, nothing is marked or asked.

### Members' pages
- The public's list is in the order of the names as they're written, ignoring capitals and accents, with each member's seat and number of speeches.
- In the record, a speech's label links to its member's page. If a correction has named the member, the name in that correction is the link instead.
- A member's page has their speeches as far as released, latest day first and in order within a day, 20 to a page. A page number past the end gives the last page.
- A search there covers every day, matches as a day's search does, and keeps the whole of each speech that has a matching paragraph.
