# Reviews

## 2027-01-08, an independent review

### What was tried
- Joins on a roll call, a chant, 3,000 cuts of real prose, and overlaps of 150, 310 and 500 words.
- On the built server: a twelve-hour sitting with and without paragraph breaks, the largest turns and settlements, odd spaces and control characters, extreme dates and numbers, a kill and a restart, and data saved by two earlier versions.
- On the page: two editors on one join, a turn that changes under an editor, a wording typed by hand when the screen changes or reloads, a reopened sitting, and bad numbers.
- Strangers, reporters and disabled accounts on the calls that the access test skips, and an editor inviting or withdrawing someone of a higher rank.
- `stet review --guards`, and five minutes of `stet test --for`.

### Bugs, worst first
All are fixed, and each has a test.

1. **A roll call lost votes.** Turn 1 had members 1 to 60, each as "Mr Name: Aye.", and turn 2 had 56 to 120. The overlap is five lines. The desk lined up 60 different members as mishearings, and "Take all" dropped 55 votes.
2. **A disputed word was published.** Two turns overlapped by about 150 words, and differed near the start of that. The record should have stopped short of the difference. Approving the earlier turn released its reading, and the other was then refused.
3. **A long exact overlap wasn't found.** With 310 or 500 words the same, the turns agree. The desk showed differences that weren't there, or said that words may be missing, and settling as offered printed words twice.
4. **"In the record" wasn't what the record got.** It kept the old passage when another editor changed only a settlement's overlap. After a close and a reopening, it ran on a paragraph that the record then broke.
5. **Typing -1 as an overlap's size made the page panic.**

### For the owner to decide
The first four are also open questions in NOTES.md.

- **The public is now 300 words behind, and not 100.** That's the price of fixing bug 2. A shorter delay would mean shorter overlaps.
- **An overlap of over 300 words with a difference in it is still misread,** as in bug 3. The join is disputed, but an editor who settles it as offered prints words twice. Looking further would put the public further behind.
- **A word that's in both overlaps of a short turn is decided by the first join.** It may be public before the third reporter's version is filed, and then needs a correction.
- **A colleague can read the editor's note on a turn that was sent back,** once it's filed again. It could be kept to that reporter and the editors.
- **A join that was stitched wrongly before the last ticket can block the next approval.** If the next overlap has the same wrong word, approving gives "Something went wrong". "Settle it differently", with 0 words of the earlier turn in the overlap, gets past it. This only matters if that version was ever used.
- **Every save makes the server build the record again for each open reader.** Late in a twelve-hour sitting that's 1.3 MB and about 15 ms a time, so a few hundred readers could slow the desk. This wasn't tried under load.
- **The first join after a reopening shows its paragraph break only until it's stitched,** unless an editor settled it on the page. The record itself is right.
