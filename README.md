# The Official Record

This is a transcript desk for a parliament. Reporters each type a *turn* of a few minutes' debate, and overlap their neighbors on purpose. The desk matches the end of each turn with the start of the next, which makes a *join*, and shows the two side by side where they differ. An editor settles those joins and approves the turns. The public reads one record that grows through the day, with paragraph numbers to cite.

Editors can also replace a misheard name throughout a sitting, publish corrections, and keep a roll of members, each of whom gets a public page of their speeches. SPEC.md is the brief, and NOTES.md has the rules.

## Trying it

You need Stet, and Node 22.15 or later. This starts the server, with an admin to sign in as:

    ADMIN_EMAIL=you@example.com ADMIN_PASSWORD=a-long-password stet run --watch

1. Sign in at http://127.0.0.1:8081/desk. Press "Open a sitting", give it a title and press "Open".
2. On the sitting's board, press "Add turns". Choose Admin as the reporter, start at 14:30 and add two.
3. Open turn 1 and type this. Then press "File turn" and "Approve turn", and confirm.

       The Speaker: Order.
       Ms Okafor: The new pier has cost us fifteen million pounds

4. Go back to the board, and do the same for turn 2.

       pier has cost us fifty million pounds in all.
       Mr Lind: It was worth it.

5. The turns differ on one word. On the board, press "Settle the join", choose "fifty" and press "Settle join".
6. The record holds back its last 300 words or so for the next join. To release them, press "Close the sitting" on the board, and confirm.

Anyone can now choose that day at http://127.0.0.1:8081, and read:

    1  The Speaker: Order.
    2  Ms Okafor: The new pier has cost us fifty million pounds in all.
    3  Mr Lind: It was worth it.

To go further, add a member with the label "Ms Okafor" under Roll, and find her speech at /members. Invite reporters under People. Their mail is printed until you set up a relay.

## What's proved, and what's only tested

`stet prove --thorough` runs the proofs, and `stet test --thorough --scripts` runs the tests, some of which need Chromium. A turn is *stitched* once it has been joined on to the day's text.

The proofs trust Stet's store, and say nothing of a call that crashes or never ends. They can't say that an editor chose well, or that two reporters who agree heard right.

### The brief's promises

- **Words in an agreed overlap appear exactly once, and no words outside it are dropped.** This is proved of a whole day's text (src/whole_day.stet). So is that an editor's wording replaces just the overlap that they marked, and that no later join changes it. Joins that an earlier version stitched aren't covered. The saved paragraphs are proved to match that text for each stitch or close, and not for the day as a whole (src/release.stet).
- **The record never runs past a missing or disputed turn.** It's proved that a turn is stitched only if it's approved, the turn before it is stitched, and their join is agreed or settled (src/rules.stet). Every save checks that the record has the stitched turns' words and no others (src/replay.stet).
- **Reporters can change only their own turns, and only until they're approved.** This is proved of every call, and so is that nobody changes an approved turn (src/rules.stet).
- **Paragraph numbers stay fixed.** It's proved of every call that a released paragraph keeps its number and its words. Every save checks that the numbers have no gaps.

### Also proved

- Only an editor or an admin runs a sitting, settles a join, publishes a correction or changes the roll. A published correction never changes.
- Saving, approving, sending back and settling succeed only on the words that the caller says they saw.
- A join isn't agreed if its turns also overlap exactly in a second way, on three or more words.
- The server's answers for the public's record and members' pages don't depend on unreleased text. Its answers for a reporter's turn, join and board don't depend on the words of anyone else's draft or send-back note. How long an answer takes isn't covered (src/secrecy.stet).
- No change gives a label to two members on one date, forgets a label that leaves the roll, or removes a member whom a correction names.
- A speech is found for a member only if it begins with their label of that day, or is credited to them. No speech is found for two members, and no two speeches share a paragraph (src/speeches.stet). Recognizing a speaker, working out whom the corrections credit, and building the pages from those speeches are only tested.
- Replacing a name changes only the wrong spelling, never inside a name that's already right, and only in that sitting's unapproved turns. The server reports the number that it really replaced, and a refusal changes nothing (src/respelling.stet). Telling where a whole word stands, and the preview's numbers, are only tested.

### Only tested

- All that the page shows is only tested. That includes a join's preview and notices, and typing during a slow save or an outage.
- So are splitting text into words, offering the right overlap where turns differ, and listing unknown speakers.
- That valid calls are accepted, and that the public is sent all that can be released, is tested against a plain model while people work at random (src/sitting_day.tests).
- Tests cover races, lost replies and crashes, and look for secrets in the routes that the proofs leave out.
- The scripts in test/ time the built server. It has a second to send a board of 200 long turns, or a member's page when 100 long sittings are saved. It has two for a join of 10,000-word turns, or to count a name's matches in a full sitting.

## Limits

**An overlap that's offered is only a guess.** Settling a wrong one repeats or drops words, so the editor should check it, and can set its size by hand.
- The two versions have to share at least three words, and over a third of their words have to match. A chant with many slips may be missed.
- A passage that was really said twice, such as two divisions with the same names, is offered as one overlap.
- If one reporter missed a passage near the overlap's edge, the offer may stop short. A short turn that lies deep inside its neighbor is said not to overlap it. The screen offers to move the edge, unless one of the turn's first or last three words was misheard, or the same three are at the wrong edge too. That notice can also come by chance.
- An event that only one reporter typed, at the overlap's edge, may be set against a word outside it.
- Turns in a script with no spaces, such as Chinese, aren't matched.
- Beyond 500 changed words, several differences may be shown as one.

**A disputed word is published if it's over 300 words from its turn's end,** as soon as that turn is stitched. The editor isn't warned.

**Speakers are recognized by their look, or by the roll.**
- A label with more than one wrong character, or a semicolon for its colon, can go unnoticed. Its words then join the speech before, until a correction names who spoke.
- A paragraph such as "First: fares have doubled." is taken for an unknown speaker's, which ends the member's speech.
- An event with brackets inside it counts as speech.
- A correction that names a member by mistake can be overruled only by naming another member.

**Some things are missed.**
- Replacing a name misses one that's typed with other spaces, such as a tab. It takes a soft hyphen for the end of a word.
- A search doesn't look in corrections.
- "Add turns" may suggest the wrong pace just after midnight.
- Early versions didn't record closes, or labels that left the roll. Their joins don't show a close's break, and those labels are forgotten.

**Large inputs are slow.**
- Matching grows with the square of a turn's length. A full board of text with very few different words takes up to 10 s in a development build, and under a second in a release.
- A record of 9,000 paragraphs takes about 5 s to open.
- A visitor can keep the server busy for up to 30 s with a very long search on a member's page.
- Every sitting is kept in the server's memory.

## Finding your way

- share/ has the work on text, which both sides use. For joins, read words, alignment, overlaps, joins, edges and loose_ends, in that order. house_style says who speaks in a paragraph.
- src/ is the server. state.stet has the data, rules.stet says how it may change, and most other files export what the page calls.
- site/ is the page, which starts in site/src/app.stet.

The page uses Stet's look and its ready-made parts, apart from two. extra/diff_view shows one text as a revision of another, but here both versions have equal standing, and each difference has to be a button. extra/panes doesn't fit, since the two versions should be equally wide and scroll together.

## Putting it online
Stet's pages are experimental.

After changing a saved type, run `stet accept`. For a hosting service, run `stet release --verify --target x86_64-linux-gnu` and then `stet deploy docker`, which adds a Dockerfile and out/backup. Ship everything in out/, and give it these settings. `stet doc DEPLOY BACKUPS` has the rest.
- HOST=0.0.0.0 serves other machines, and PORT is 8080 by default. HOSTS lists the names that people call it by, separated by commas, such as notes.example.com or a router's nas.lan or nas.fritz.box. The server refuses any other, apart from an address or a local name such as localhost.
- STET_BEHIND_PROXY=https says that a proxy in front of it handles TLS. With no proxy, as on a local network, set it to `none`. Passwords and cookies then travel unencrypted.
- DATA is the folder that it saves in, which has to be on a disk that lasts. After the first start, set DATA_THERE=1, so that it won't start empty if that disk is missing. Back it up with `out/backup --from FOLDER --to NEW_FOLDER`, and never with cp.
- ADMIN_EMAIL and ADMIN_PASSWORD add an admin. Use an address that's yours, since its mail can reset the password. If no admin can sign in, a new address adds another.
- SMTP is the mail relay's HOST:PORT, and SMTP_LOGIN is user:password@HOST if it needs a login. MAIL_FROM is the sender's address, and SITE_URL is where a mail's links lead.
