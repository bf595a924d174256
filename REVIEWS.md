# Reviews

## 2027-01-08, an independent review

### What was tried
- Joins on a roll call, a chant, 3,000 cuts of real prose, and overlaps of 150, 310 and 500 words.
- On the built server: a twelve-hour sitting with and without paragraph breaks, the largest turns and settlements, odd spaces and control characters, extreme dates and numbers, a kill and a restart, and data saved by two earlier versions.
- On the page: two editors on one join, a turn that changes under an editor, a wording typed by hand when the screen changes or reloads, a reopened sitting, and bad numbers.
- Strangers, reporters and disabled accounts on the calls that the access test skips, and an editor inviting or withdrawing someone of a higher rank.
- `stet review --guards`, and five minutes of `stet test --for`.

### Bugs, worst first
All are fixed, and each has a test.

1. **A roll call lost votes.** Turn 1 had members 1 to 60, each as "Mr Name: Aye.", and turn 2 had 56 to 120. The overlap is five lines. The desk lined up 60 different members as mishearings, and "Take all" dropped 55 votes.
2. **A disputed word was published.** Two turns overlapped by about 150 words, and differed near the start of that. The record should have stopped short of the difference. Approving the earlier turn released its reading, and the other was then refused.
3. **A long exact overlap wasn't found.** With 310 or 500 words the same, the turns agree. The desk showed differences that weren't there, or said that words may be missing, and settling as offered printed words twice.
4. **"In the record" wasn't what the record got.** It kept the old passage when another editor changed only a settlement's overlap. After a close and a reopening, it ran on a paragraph that the record then broke.
5. **Typing -1 as an overlap's size made the page panic.**

## 2027-01-08, a second review, after the roll and replacing a name

### What was tried
- On the built server: 316 random sittings of typing, replacing, settling, closing and reopening, with each of their 1,105 replacements compared with a regular expression's. None differed, no call got a 500, and no released paragraph changed.
- Odd spaces, accents, brackets and colons in spellings, labels and turns. A visitor on the new calls, a replacement sent again after a kill, and data saved before there was a roll.
- 650 members and 100 sittings of 1,000 paragraphs of 80 words. The list, a member's page and an ordinary search each took about 0.1 s or less.
- On the page: two editors replacing at once, a reply lost for a minute, a replacement while someone types, approves or rewords, two editors on one member, a half-typed name in a correction, odd searches, and a member's page of 1,100 paragraphs.

### Bugs, worst first
Both are fixed, and each has a test.

1. **Two editors who mend the same name both succeed, and garble it.** The only turn is "Ms Berg: No. ¶ Mr Lind: I thank Ms Berg." Two editors each find the matches for replacing "Berg" with "van der Berg". One presses Replace, and five seconds later so does the other.
   - The second should be stopped and told that the text has changed, as they are for "Okafo" and "Okafor". NOTES.md says that nobody overwrites words that have changed since they saw them. It lets other typing through if the numbers stay the same, but here the matches themselves have been replaced.
   - The second editor's dialog doesn't change, and they're told "Replaced 2 matches in 1 turn." The turn is then "Ms van der van der Berg: No. ¶ Mr Lind: I thank Ms van der van der Berg." Two calls at once on the built server do the same.
2. **Removing a member can give their words to another member, though the editor is told otherwise.** The roll has "Mr Lind" and "Ms van der Berg". Finish the day "Mr Lind: Yes. ¶ Ms van der Berg: No. ¶ Never.", and remove her.
   - The question before a removal says "their speeches become nobody's". So Lind's speech should still be paragraph 1, or else the question should say what will happen.
   - Lind's public page now has all three paragraphs as his speech.

### For the owner to decide
Each of these followed the rules as they were written, and was seen. The first two have since been changed, and the fourth is now a rule.

- **Some slips in a label give the speech to the member before, with no warning.** After "Mr Lind: Yes.", each of "Ms van der Burg: No.", "Ms okafor: No." and "Ms Okafo:" on a line of its own is published as part of Lind's speech. None is listed as an unknown speaker.
- **A replacement also changes names that are already right,** if the right spelling has the wrong one in it. Replacing "Berg" turns "van der Berg" into "van der van der Berg". The preview has only numbers, so the editor can't tell.
- **A replacement misses a name that's typed with other spaces.** "Ms Okafo" isn't found or counted if it has two spaces, a tab or a no-break space, though the record then prints it with one ordinary space. A soft hyphen ends a word, so "Lind" is replaced in a "Lindqvist" that has one after the d.
- **A replacement leaves approved turns alone, even where their words aren't public yet,** so the wrong name is still published.
- **A short turn that lies deep inside its neighbor is said not to overlap it.** Turn 1 has words 1 to 60, and turn 2 has 21 to 30. The desk says that words may be missing, and offers an empty overlap, which would print those ten twice.
- **An event with brackets inside it counts as speech.** "[Ms Okafor [Isles] rose.]" goes on the page of the member who was speaking.
- **A visitor can keep the server busy with a very long search.** On the page of a member with 26,000 speeches, one of 50,000 characters took 17 s, and one of 400,000 was cut off at 30 s. Saving a turn was no slower during eight of those.

## 2027-01-08, a third review, of what the second left out

### What was tried
- Joins where one reporter missed a passage near the overlap's edge, in 200 cuts of real prose. Also an event or a label that only one turn has, and the limits that README.md names.
- In Chromium, on the built server: typing during a slow save or an outage, a turn that's too long, drafts on two days, Back or a send-back during an approval, double clicks, a rota that passes midnight, and a join on a phone.
- Records of up to 9,000 paragraphs, opened at a citation, searched and growing. The longest opened in 5 s. Printing a record, and a member's page of 1,200 paragraphs.
- Someone disabled or demoted with a turn open, a second reporter in the same browser, two admins demoting each other, and an invitation while the mail relay is down.
- Four reporters and two editing sessions at once through eight kills, which lost no word. A second server on the same data waits. One whose data is cut short starts with what's left, and logs that.

### Bugs, worst first
Each has a test. The second is fixed. For the first, the offer is unchanged, but the screen now warns and can move the overlap.

1. **If a reporter missed a passage near the overlap's edge, taking their readings prints words twice and drops others.** Turn 1 is "Ms Okafor: The ferry was late on every day of last week. I want an answer." Turn 2 is "was late on every day of last week. That is a disgrace. The Minister was told in May, and has done nothing at all since. I want an answer. ¶ Mr Lind: She shall have one." Press "Take all from turn 1", settle, approve both and close.
   - The overlap runs to "I want an answer." in both turns, so the record should have that once. NOTES.md says that taking either turn's readings as offered prints an overlap once. This one is within README.md's limits, since 12 of its 29 words match, for seven points.
   - The only difference offered is "I want an answer." against "That is a disgrace." The record gets "… last week. I want an answer. The Minister was told in May, and has done nothing at all since. I want an answer." The preview reads well, and stops two words short of the repeat.
   - It happens at an overlap's start too. Turn 1 is "Mr Lind: I will not resign. The figures were checked twice by my officials in May, and once more in June. They are not wrong. The ferry was on time on most days", and turn 2 is "I will not resign. The ferry was on time on most days last week." Taking all from turn 2 prints "I will not resign." twice, and drops "They are not wrong."
   - In real prose with 30 words shared, 30 missed and 8 more shared, the overlap that was offered was too short in all 25 tries.
2. **Words that are typed during a slow save can land in another speech, with no warning.** A reporter has typed "Mr Lind: It cost fifty. ¶ Ms Okafor: I do", on a network that takes a second to answer. They press Ctrl+S, type " not", and press the up arrow before the answer comes.
   - The turn should be "Mr Lind: It cost fifty. ¶ Ms Okafor: I do not", as it is with the same keys and no save, or a quick one.
   - It becomes "Mr Lind: It cost not fifty. ¶ Ms Okafor: I do", and is filed so. A delay of 0.6 s is enough, and a click on the first line moves the word too. With Shift+Home in place of the arrow, " not" replaces Okafor's whole line.
   - Other typing during a save is left out of the turn, though a notice quotes it. That was seen with a Backspace over saved text, a second Ctrl+S, an accent's dead key, and an outage of 35 s.

### For the owner to decide
Each of these was seen. The screen now has a notice for the second.

- **An event that only one reporter typed is set against a word outside the overlap.** Turn 1 ends "and I commend the Bill to the House. ¶ [Applause.]", and turn 2 is "and I commend the Bill to the House. ¶ Mr Lind: I rise to oppose it." The choice is "[Applause.]" or "Mr", so keeping the event publishes "[Applause.] Lind: I rise to oppose it." The preview does show that.
- **Two divisions with the same names are offered as one,** as NOTES.md says. With 40 votes in each, "Take all" published 40 of the 80. The screen says only that the reporters heard the passage differently, and doesn't suggest shortening the overlap.
- **A disputed word is published if it's over 300 words from its turn's end.** Two filed turns overlap by 400 words, and the tenth is "fifty" in one and "fifteen" in the other. Approving turn 1 releases "fifty" while the join is still disputed. The question before the approval doesn't mention it.
- **A colon after a sentence's first word ends a member's speech.** After "Ms Okafor: I have three points.", the paragraph "First: fares have doubled." and those that follow it are missing from her page.
- **A correction that names a member by mistake can't be undone,** unless another member really spoke. A witness's paragraph that was credited to Lind stays on his page after a second correction that names nobody.
- **A search doesn't look in corrections.** If a name is right only in its correction, a day's search for it finds nothing.
- **"Add turns" loses the pace at midnight.** After turns at 23:40, 23:50 and 00:00, it suggests five-minute turns from 00:05. Those times would be printed in the record.
- **Turns in a script with no spaces aren't matched.** Two in Chinese that share a clause are said not to overlap, and settling as offered prints it twice.
