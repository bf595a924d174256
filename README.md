# The Official Record

A transcript desk for a parliament, written in Stet. Reporters each type a numbered turn of debate, overlapping their neighbors. The desk matches the end of each turn with the start of the next, and shows the two side by side where they differ. An editor settles those joins and approves the turns. The public reads one record that grows through the day, with paragraph numbers to cite. NOTES.md has the rules.

## Trying it

    ADMIN_EMAIL=you@example.com ADMIN_PASSWORD=a-long-password stet run --watch

That needs Node 22.15 or later. The server also starts with no settings, but then nobody can sign in.

1. Sign in at http://127.0.0.1:8081/desk, and invite reporters under People. Their mail is printed. You can take turns yourself too.
2. Open a sitting, and add some turns.
3. Type and file two turns that share a sentence. Change a word of it in one, to see a dispute.
4. Settle the join and approve both turns. The last 100 words or so wait for the next turn, or until you close the sitting.

Editors can invite reporters and disable them. Admins give roles, and can demote or disable each other.

## What's proved, and what's tested

**Proved for every mutation** (src/rules.stet), taking the store's word for how tables work:
- A reporter can change only their own turns, and can't approve, add, remove or hand over any.
- An approved turn never changes.
- Only an editor or an admin changes a sitting, settles a join or publishes a correction.
- A turn is stitched only if it's approved, the turn before it is stitched, and their join is agreed or settled. Fetching the two texts that the join is judged on is only tested.
- A released paragraph keeps its number and its words. Corrections, and the joins that are in the record, never change either.

**Proved of the functions that join the words** (share/joins.stet and share/loose_ends.stet):
- Two turns are agreed only if one ends with exactly the five or more words that the next begins with. Those appear once, and the rest of both turns is kept. That turns which should agree are found to is only tested.
- A settlement replaces the two passages that it was made for, and nothing else.
- Stitching releases or holds each word of the joined text, once and in order. It holds no more than the last 100 words and the paragraph that they begin in.

**Checked on every save,** which is refused otherwise: the record has the stitched turns' words and no others, its numbers have no gaps, and a closed sitting's record is complete.

**Only tested:**
- Splitting text into words, finding an overlap, noticing repeated words, and where paragraphs break. Generated debates are cut into turns and have to come back whole, and so does a twelve-hour sitting on the built server.
- That the public learns nothing of unreleased text, nor a reporter of another's draft. Those tables are private to one module, and src/access.stet gives their rows only to someone who's signed in.
- Screens that are out of date, races, lost replies, crashes and restarts.
- All that the page shows.

`stet prove --thorough` and `stet test --thorough --scripts` run it all. Some tests need Chromium.

## Finding your way
- share/ has the work on text, which both sides use. Read words, overlaps, joins and loose_ends, in that order.
- src/ is the server. state.stet has the data, and its parts are rules, access and release. The other files export what the page calls.
- site/ is the page, which starts in site/src/app.stet.

The page uses Stet's look, data table, MultiSelect, dialogs, toasts, shortcuts and icons. It leaves out extra/diff_view, which shows one text as a revision of another, since here both versions have equal standing and each difference has to be a button. It leaves out extra/panes, since the two versions are short, and should be equally wide. Every sitting is kept in the server's memory.

## Putting it online
Stet's pages are experimental, and `stet doc KNOWN.pages` lists their known bugs.

After changing a saved type, run `stet accept`. For a hosting service, run `stet release --verify --target x86_64-linux-gnu` and then `stet deploy docker`, which adds a Dockerfile and out/backup. Ship everything in out/, and give it these settings. `stet doc DEPLOY BACKUPS` has the rest.
- HOST=0.0.0.0 serves other machines, and PORT is 8080 by default. HOSTS lists the names that people call it by, separated by commas, such as notes.example.com or a router's nas.lan or nas.fritz.box. The server refuses any other, apart from an address or a local name such as localhost.
- STET_BEHIND_PROXY=https says that a proxy in front of it handles TLS. With no proxy, as on a local network, set it to `none`. Passwords and cookies then travel unencrypted.
- DATA is the folder that it saves in, which has to be on a disk that lasts. After the first start, set DATA_THERE=1, so that it won't start empty if that disk is missing. Back it up with `out/backup --from FOLDER --to NEW_FOLDER`, and never with cp.
- ADMIN_EMAIL and ADMIN_PASSWORD add an admin. Use an address that's yours, since its mail can reset the password. If no admin can sign in, a new address adds another.
- SMTP is the mail relay's HOST:PORT, and SMTP_LOGIN is user:password@HOST if it needs a login. MAIL_FROM is the sender's address, and SITE_URL is where a mail's links lead.
