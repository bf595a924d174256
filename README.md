# The Official Record

A transcript desk for a parliament, written in Stet. Reporters each type a numbered turn of debate, overlapping their neighbors. The desk matches the end of each turn with the start of the next, and shows the two side by side where they differ. An editor settles those joins and approves the turns, and can replace a misheard name in all the turns that aren't yet approved. The public reads one record that grows through the day, with paragraph numbers to cite. Editors keep a roll of members, so the desk warns of an unknown speaker, and each member has a public page of their speeches. NOTES.md has the rules, and REVIEWS.md what a review tried and found.

## Trying it

    ADMIN_EMAIL=you@example.com ADMIN_PASSWORD=a-long-password stet run --watch

That needs Node 22.15 or later. The server also starts with no settings, but then nobody can sign in.

1. Sign in at http://127.0.0.1:8081/desk, and invite reporters under People. Their mail is printed. You can take turns yourself too.
2. Open a sitting, and add some turns.
3. Type and file two turns that share a sentence. Change a word of it in one, to see a dispute.
4. Settle the join and approve both turns. Until then, "Replace a name" on the board mends a spelling in both at once. The record's last 300 words or so wait for the next turn, or until you close the sitting.
5. Under Roll, add a member whose label is one of your speakers, such as "Ms Okafor". Their speeches are then at http://127.0.0.1:8081/members.

Editors can invite reporters and disable them. Admins give roles, and can demote or disable each other.

## Limits on finding an overlap

Both turns are searched whole, so there's no limit on an overlap's length. But the overlap that's offered is a guess. These limits remain, and the editor can always set the overlap's size by hand.

- **The versions have to be alike enough.** A word that matches earns two points, ignoring capitals and punctuation, and one that's misheard, missed or added costs one. An overlap needs six points, so over a third of its words have to match. If it has more than one slip, it also has to earn those with each different word counted once, over its whole length or its first 300 words. So a chant with many slips may be missed.
- **A passage that was said twice looks like an overlap,** if one turn has it near its end and the next near its start. Where that lines up better than the real overlap, the join is disputed and the longer one is offered.
- **If one reporter missed a passage near an overlap's edge, the offer may stop short.** The screen then says that a turn's first or last three words are elsewhere in the other turn, and one press moves the edge there. It says nothing if one of the three was misheard or missed, or if the same three are also at the wrong edge. Settling that as offered repeats some words and drops others. Three common words can also bring the notice by chance.
- **A join's screen marks the fewest differences that it can,** up to 500 changed words. Beyond that, some may be marked as one longer difference.
- **Time grows with the square of a turn's length.** In a development build, a board of 200 agreed turns of 2,700 words opens in about 0.4 s, and a join of 10,000-word turns in one or two seconds. Text with fewer than about 30 different words can't be ruled out quickly, and such a board takes 4 to 10 s there, or under a second in a release.

## Limits on finding a speaker

A label on the roll is recognized in any capitals, and with one character added, dropped or changed. **Worse slips can go unnoticed,** such as two wrong letters, two that are swapped, or a semicolon for the colon. Unless what's left looks like a name in capitals with a colon and a space, those words go into the speech before, with no warning. A correction can then name who spoke.

## What's proved, and what's tested

A turn is *stitched* when it's joined on to the day's text. That text is *released* to the public a paragraph at a time, and its end is *held* for the next join.

The proofs trust the store, and say nothing of a call that crashes or never ends. Splitting text into words (share/words.stet) is only tested, and so is all that the page shows. No proof says that an editor chose well, or that two reporters who agree heard right.

**Proved of every call that changes anything** (src/rules.stet):
- A reporter can change only their own turns, and can't approve, send back, add, remove or hand over any.
- An approved turn never changes.
- Only an editor or an admin changes a sitting, settles a join, adds to the record, publishes a correction or changes the roll.
- A turn is stitched only if it's approved, the turn before it is stitched, and their join is agreed or settled.
- A released paragraph keeps its number and its words. Corrections, and the joins that are in the record, never change either. Changing the roll, or who's credited, alters none of these.
- No label is two members' on one date.
- A label that leaves the roll is kept among those that mark a speaker, for good.
- A correction that names a member has their name of that moment, and isn't on a heading or an event. That member can't then be removed.

**Proved of a whole day's text** (src/whole_day.stet):
- An agreed overlap is five or more words that end the text so far and begin the next turn. They appear once, and the rest of that turn follows them.
- An editor's wording replaces the two passages that were marked as the overlap, and nothing else.
- No later join changes either, or anything before it, however short the turns are.

These don't cover joins that an earlier version of the app stitched. The saved paragraphs are proved to match this text one stitch or close at a time, and not for the day as a whole. Every save checks that too.

**Proved of one join, stitch or close** (share/overlaps.stet, share/joins.stet, share/loose_ends.stet and src/release.stet):
- A join isn't agreed if its turns also overlap exactly in a second way, on three or more words.
- If one turn ends with exactly the three or more words that the next begins with, the search for their overlap finds them all. That the editor is offered what it found is only tested.
- Stitching releases or holds each word of the joined text, once and in order. It holds just the turn's last 300 words, and the paragraph that they begin in. It may hold fewer of a short turn, since words in its first overlap are final.
- The released paragraphs break just where the joined text does, whatever later turns add. They get the day's next numbers. A close releases the rest in the same way.

**Proved of finding speeches** (src/speeches.stet):
- A speech is found for a member only if its first paragraph is credited to them, or is credited to nobody and has their label of that day.
- No speech is found for two members.
- A speech has each paragraph up to the next speech, heading or the day's end, apart from events. So two speeches never share a paragraph.

Three things are only tested: whom a paragraph's corrections credit, telling a speaker, a heading or an event from other text, and that the list, members' pages and the record's links follow these rules. If a speaker isn't recognized, their words go into the speech before.

**Proved of replacing a spelling** (share/spellings.stet and src/respelling.stet):
- Only the wrong spelling is changed, and only into the right one. Every other character stays as it was.
- Nothing is replaced that lies wholly inside the right spelling, where that already stands as whole words.
- The matches that are found are replaced from left to right. One is passed over only if it overlaps one that was replaced.
- That's done to each of the sitting's turns that isn't approved. Nothing else about a turn changes, and nor does any other turn, a settlement, the record or the roll.
- The numbers of matches and turns in the server's reply are those that it really replaced.
- A replacement that's refused changes nothing.

Telling where a spelling stands as whole words is only tested. So are the numbers in the preview, which turn is named as too long, and that cancelling changes nothing.

**Proved of the calls that exist today:**
- Approving, sending back, settling and saving a turn succeed only if the words are still those that the caller says they saw. That isn't so of replacing a spelling. It goes ahead if each turn's number of matches is the same and none of those turns has since been approved, which is only tested.
- The public's lists, record and members' pages, and their refusals, depend only on sittings, released paragraphs, corrections, the roll and its past labels. So no draft, unreleased turn, settlement or held-back word changes them (src/secrecy.stet).
- When a reporter opens a turn, a join or a board, the answer doesn't depend on the words of anyone else's draft or send-back note.

Those last two don't cover how long an answer takes, other screens, or the reply to a change.

**Checked on every save,** which is refused otherwise (src/rules.stet and src/replay.stet):
- The record has the stitched turns' words and paragraph breaks, and no others, apart from a break where a sitting was closed.
- Each turn is joined on words that the saved record really ends with, and its own end is held back until the next join or the close.
- Paragraphs and turns are numbered with no gaps, and a closed sitting's record is complete.
- A join is marked as following a close just if it does, and stays so.
- Only an editor or an admin sets someone else's name.

**Only tested:**
- That a valid call is accepted, that the record goes as far as it can, that the public is sent the saved paragraphs, and the times beside them. The server is compared with a plain model while people type, replace spellings, send back, hand over, settle, close and reopen at random (src/sitting_day.tests).
- That turns which should agree do, and that the right overlap is proposed where they differ. Generated debates, with short turns, slips and repeated words, have to come back whole, and so does a twelve-hour sitting on the built server. Generated roll calls have to line up by their names, and overlaps of up to 1,560 words with slips have to be disputed and found whole. The quick search is compared with a plain one.
- That a join's screen says when a turn's first or last words are elsewhere, and moves the overlap to them. Drawn passages that one reporter missed have to come out as the chosen reporter heard them (src/missed_passages.tests).
- That taking either turn's readings prints a long overlap once, and which differences offer no choice. The server refuses any wording that reaches too far back, whatever the page offers.
- That a member gets all of their speeches, in order and under the right headings, that a search keeps the right ones, and that the record links each to its member. Drawn days, slips in labels, rolls and corrections are compared with a plain reading (src/speeches.tests).
- That taking a label off the roll leaves everyone else's speeches as they were.
- That a member with no released speech is hidden, which speakers are listed as unknown, and that one bad line refuses a whole paste. The question about unknown speakers is the page's, and the server approves without it.
- That with 650 members and 100 sittings of 1,000 paragraphs, the server sends the list and a member's page within a second (test/full_roll.mjs).
- That a spelling's matches in 200 turns of 20,000 characters are counted within two seconds, and all replaced (test/full_replacement.mjs).
- That a full board opens within a second, and a long join within two (test/long_day.mjs).
- That no other route gives away unreleased text, a draft, a send-back note or an email address, and that a sitting with no paragraphs is hidden (src/access.tests).
- That the same keys give the same text however slow a turn's saves are, and that the screen says when it isn't saved. Drawn keys on a slow, lossy or dead network are compared with a turn that's never saved (src/slow_saves.tests).
- Screens that are out of date, races, lost replies, crashes and restarts.
- That a join's preview is what the record gets.

`stet prove --thorough` and `stet test --thorough --scripts` run it all. Some tests need Chromium.

## Finding your way
- share/ has the work on text, which both sides use. Read words, alignment, overlaps, joins, edges and loose_ends, in that order. Then membership, slips, house_style and speakers say who is speaking, and spellings finds a misspelled name.
- src/ is the server. state.stet has the data, and its parts are rules, replay, access, release, labels and whole_day. speeches.stet works out whose words are whose, secrecy.stet has only proofs, and most other files export what the page calls.
- share/proofs/ and src/proofs/ have the steps of the longer proofs.
- site/ is the page, which starts in site/src/app.stet.

The page uses Stet's look, data table and its pagination, MultiSelect, SearchableSelect, dialogs, toasts, shortcuts and icons. It leaves out extra/diff_view, which shows one text as a revision of another, since here both versions have equal standing and each difference has to be a button. It leaves out extra/panes, since the two versions should be equally wide, and scroll together. A member's page of over 1,000 paragraphs draws only those in view. Every sitting is kept in the server's memory.

## Putting it online
Stet's pages are experimental, and `stet doc KNOWN.pages` lists their known bugs.

After changing a saved type, run `stet accept`. For a hosting service, run `stet release --verify --target x86_64-linux-gnu` and then `stet deploy docker`, which adds a Dockerfile and out/backup. Ship everything in out/, and give it these settings. `stet doc DEPLOY BACKUPS` has the rest.
- HOST=0.0.0.0 serves other machines, and PORT is 8080 by default. HOSTS lists the names that people call it by, separated by commas, such as notes.example.com or a router's nas.lan or nas.fritz.box. The server refuses any other, apart from an address or a local name such as localhost.
- STET_BEHIND_PROXY=https says that a proxy in front of it handles TLS. With no proxy, as on a local network, set it to `none`. Passwords and cookies then travel unencrypted.
- DATA is the folder that it saves in, which has to be on a disk that lasts. After the first start, set DATA_THERE=1, so that it won't start empty if that disk is missing. Back it up with `out/backup --from FOLDER --to NEW_FOLDER`, and never with cp.
- ADMIN_EMAIL and ADMIN_PASSWORD add an admin. Use an address that's yours, since its mail can reset the password. If no admin can sign in, a new address adds another.
- SMTP is the mail relay's HOST:PORT, and SMTP_LOGIN is user:password@HOST if it needs a login. MAIL_FROM is the sender's address, and SITE_URL is where a mail's links lead.
