# Reviews

## 2027-01-08, an independent review

### What was tried
- Joins on a roll call, a chant, 3,000 cuts of real prose, and overlaps of 150, 310 and 500 words.
- On the built server: a twelve-hour sitting with and without paragraph breaks, the largest turns and settlements, odd spaces and control characters, extreme dates and numbers, a kill and a restart, and data saved by two earlier versions.
- On the page: two editors on one join, a turn that changes under an editor, a wording typed by hand when the screen changes or reloads, a reopened sitting, and bad numbers.
- Strangers, reporters and disabled accounts on the calls that the access test skips, and an editor inviting or withdrawing someone of a higher rank.
- `stet review --guards`, and five minutes of `stet test --for`.

### Bugs, worst first
All are fixed, and each has a test.

1. **A roll call lost votes.** Turn 1 had members 1 to 60, each as "Mr Name: Aye.", and turn 2 had 56 to 120. The overlap is five lines. The desk lined up 60 different members as mishearings, and "Take all" dropped 55 votes.
2. **A disputed word was published.** Two turns overlapped by about 150 words, and differed near the start of that. The record should have stopped short of the difference. Approving the earlier turn released its reading, and the other was then refused.
3. **A long exact overlap wasn't found.** With 310 or 500 words the same, the turns agree. The desk showed differences that weren't there, or said that words may be missing, and settling as offered printed words twice.
4. **"In the record" wasn't what the record got.** It kept the old passage when another editor changed only a settlement's overlap. After a close and a reopening, it ran on a paragraph that the record then broke.
5. **Typing -1 as an overlap's size made the page panic.**

## 2027-01-08, a second review, after the roll and replacing a name

### What was tried
- On the built server: 316 random sittings of typing, replacing, settling, closing and reopening, with each of their 1,105 replacements compared with a regular expression's. None differed, no call got a 500, and no released paragraph changed.
- Odd spaces, accents, brackets and colons in spellings, labels and turns. A visitor on the new calls, a replacement sent again after a kill, and data saved before there was a roll.
- 650 members and 100 sittings of 1,000 paragraphs of 80 words. The list, a member's page and an ordinary search each took about 0.1 s or less.
- On the page: two editors replacing at once, a reply lost for a minute, a replacement while someone types, approves or rewords, two editors on one member, a half-typed name in a correction, odd searches, and a member's page of 1,100 paragraphs.

### Bugs, worst first
Neither is fixed yet.

1. **Two editors who mend the same name both succeed, and garble it.** The only turn is "Ms Berg: No. ¶ Mr Lind: I thank Ms Berg." Two editors each find the matches for replacing "Berg" with "van der Berg". One presses Replace, and five seconds later so does the other.
   - The second should be stopped and told that the text has changed, as they are for "Okafo" and "Okafor". NOTES.md says that nobody overwrites words that have changed since they saw them. It lets other typing through if the numbers stay the same, but here the matches themselves have been replaced.
   - The second editor's dialog doesn't change, and they're told "Replaced 2 matches in 1 turn." The turn is then "Ms van der van der Berg: No. ¶ Mr Lind: I thank Ms van der van der Berg." Two calls at once on the built server do the same.
2. **Removing a member can give their words to another member, though the editor is told otherwise.** The roll has "Mr Lind" and "Ms van der Berg". Finish the day "Mr Lind: Yes. ¶ Ms van der Berg: No. ¶ Never.", and remove her.
   - The question before a removal says "their speeches become nobody's". So Lind's speech should still be paragraph 1, or else the question should say what will happen.
   - Lind's public page now has all three paragraphs as his speech.

### For the owner to decide
Each of these follows the rules as they're written, and was seen.

- **Some slips in a label give the speech to the member before, with no warning.** After "Mr Lind: Yes.", each of "Ms van der Burg: No.", "Ms okafor: No." and "Ms Okafo:" on a line of its own is published as part of Lind's speech. None is listed as an unknown speaker.
- **A replacement also changes names that are already right,** if the right spelling has the wrong one in it. Replacing "Berg" turns "van der Berg" into "van der van der Berg". The preview has only numbers, so the editor can't tell.
- **A replacement misses a name that's typed with other spaces.** "Ms Okafo" isn't found or counted if it has two spaces, a tab or a no-break space, though the record then prints it with one ordinary space. A soft hyphen ends a word, so "Lind" is replaced in a "Lindqvist" that has one after the d.
- **A replacement leaves approved turns alone, even where their words aren't public yet,** so the wrong name is still published. NOTES.md has this as an open question.
- **A short turn that lies deep inside its neighbor is said not to overlap it.** Turn 1 has words 1 to 60, and turn 2 has 21 to 30. The desk says that words may be missing, and offers an empty overlap, which would print those ten twice.
- **An event with brackets inside it counts as speech.** "[Ms Okafor [Isles] rose.]" goes on the page of the member who was speaking.
- **A visitor can keep the server busy with a very long search.** On the page of a member with 26,000 speeches, one of 50,000 characters took 17 s, and one of 400,000 was cut off at 30 s. Saving a turn was no slower during eight of those.
