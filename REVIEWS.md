# Reviews

## 2027-01-08, an independent review

### What was tried
- Joins on a roll call, a chant, 3,000 cuts of real prose, and overlaps of 150, 310 and 500 words.
- On the built server: a twelve-hour sitting with and without paragraph breaks, the largest turns and settlements, odd spaces and control characters, extreme dates and numbers, a kill and a restart, and data saved by two earlier versions.
- On the page: two editors on one join, a turn that changes under an editor, a wording typed by hand when the screen changes or reloads, a reopened sitting, and bad numbers.
- Strangers, reporters and disabled accounts on the calls that the access test skips, and an editor inviting or withdrawing someone of a higher rank.
- `stet review --guards`, and five minutes of `stet test --for`.

### Bugs, worst first
All are fixed, and each has a test.

1. **A roll call lost votes.** Turn 1 had members 1 to 60, each as "Mr Name: Aye.", and turn 2 had 56 to 120. The overlap is five lines. The desk lined up 60 different members as mishearings, and "Take all" dropped 55 votes.
2. **A disputed word was published.** Two turns overlapped by about 150 words, and differed near the start of that. The record should have stopped short of the difference. Approving the earlier turn released its reading, and the other was then refused.
3. **A long exact overlap wasn't found.** With 310 or 500 words the same, the turns agree. The desk showed differences that weren't there, or said that words may be missing, and settling as offered printed words twice.
4. **"In the record" wasn't what the record got.** It kept the old passage when another editor changed only a settlement's overlap. After a close and a reopening, it ran on a paragraph that the record then broke.
5. **Typing -1 as an overlap's size made the page panic.**
