# Someone Linked Your Note

This is an HTTP service for a team's shared notes. Members answer each other by linking to notes and
embedding their paragraphs. The service tells authors who has done so, and tells the embedders when those
paragraphs change.

## Try it
Build and start the server. It listens on 127.0.0.1:8080, and keeps its data in the folder `data`.

    stet build
    tmp/main

Then run this in another shell. Bo links to a note called "Plan" and embeds its goal, before Ann has written it.

```sh
join() {
  curl -s 127.0.0.1:8080/join --json "{\"name\":\"$1\",\"password\":\"a long password\"}" |
    sed 's/.*"token":"\([^"]*\)".*/\1/'
}
as() { token=$1; route=$2; shift 2; curl -s "127.0.0.1:8080$route" -H "Authorization: Bearer $token" "$@"; echo; }
ann=$(join ann); bo=$(join bo)

as $bo /notes --json '{"title":"Reply","paragraphs":[
  {"name":"doubt","text":"Hello. I doubt [[Plan]] will work. It says: ![[Plan#goal]]","private":false}]}'
as $ann /notes --json '{"title":"Plan","paragraphs":[
  {"name":"goal","text":"Ship in May.","private":false}]}'

as $ann /inbox
as $bo /inbox
as $bo '/lookup?title=reply'
```

Each call prints a line of JSON, and the last three show what has happened:
- Ann has a `linked` notice with the sentence "I doubt [[Plan]] will work.", and an `embedded` one.
- Bo has a notice that the paragraph he embedded has `appeared`.
- His note now reads "Hello. I doubt [[Plan]] will work. It says: Ship in May."

Read [Running it for a team](#running-it-for-a-team) and [Limits](#limits) before you let others reach it.
[What's proved, and what's only tested](#whats-proved-and-whats-only-tested) says how far you can rely on it.

## Writing notes
A note has a title and named paragraphs, each shared with the team or private to its author. In a
paragraph's text:

| Write | To |
|-|-|
| `[[Title]]` | link to a note, by its title or an old one. The note needn't exist yet |
| `[[Title#name]]` | link to one of its paragraphs |
| `![[Title#name]]` | embed that paragraph, live, along with whatever it embeds |
| `![[Title#name@version]]` | quote one version of that paragraph, whose words never change |

Titles match whatever their case or spacing, and however their accents were typed. `‘` and `’` count
as `'`, `“` and `”` count as `"`, and the invisible U+00AD, U+200B, U+2060 and U+FEFF are ignored.
Titles and text still show as typed. Creating or renaming a note gets 400 if the title has only those
four characters and spaces. **Other look-alikes stay different,** such as `-` and `–`, a Latin and a
Cyrillic a, and any other quotation mark or invisible character.

## Routes
Bodies are JSON, and a `?` marks what's optional. All but the first two routes and `GET /healthz`
need `Authorization: Bearer TOKEN`.

| Route | Takes | Does |
|-|-|-|
| `POST /join` | `name`, `password`, `code?` | signs up, and returns a `token` |
| `POST /login` | `name`, `password` | returns a `token` |
| `POST /logout` | | ends the session |
| `POST /notes` | `title`, `paragraphs?` of `name`, `text`, `private` | creates a note, and returns its `id` |
| `GET /notes` | | lists the notes by title |
| `GET /notes/:id` | | shows a note, expanded for you |
| `GET /lookup?title=…` | | the same, by any title that it has had |
| `PUT /notes/:id/title` | `title` | renames it |
| `DELETE /notes/:id` | | deletes it |
| `GET /notes/:id/paragraphs/:name` | | shows one paragraph |
| `PUT /notes/:id/paragraphs/:name` | `text`, `private`, `before?` | adds or replaces it, in front of the one named `before` |
| `DELETE /notes/:id/paragraphs/:name` | | deletes it |
| `GET /notes/:id/paragraphs/:name/versions` | | lists its `versions`, newest first, each with `version`, `at` and `source` |
| `DELETE /notes/:id/paragraphs/:name/versions/:version` | | erases an earlier version of your own. The current one gets 409 `current_version` |
| `POST /notes/:id/paragraphs/:name/prune` | | erases your paragraph's earlier versions that no shared paragraph quotes, and counts those `erased` and `kept` |
| `GET /waiting` | | lists the titles that are linked to and that no note has |
| `GET /inbox` | | lists your notices, newest first. `?unread=true` leaves out the rest |
| `POST /inbox/read` | `through` | marks your notices as read, up to that `number` |

A list takes `?limit=` (1 to 200), and `?from=` with the `next` of the page before. A page of large
items may end early, so go on until `next` is null. An error looks like
`{"error":"title_taken","message":"…"}`.

**A paragraph** comes with its `source` as written, its `text` with embeds expanded, and the same as
a flat list of `parts`. A part's `type` is `text`, `link` or `embed`, and what an embed shows follows
it at the next `depth`. A shared paragraph also has its current `version`. A quote is an `embed` with a
`version` and, if it's connected, `outdated`: whether the paragraph has a later one. A link or an embed
has the `note` that it leads to now, and a `status`:

| Status | Meaning |
|-|-|
| `connected` | It leads to its note or paragraph |
| `waiting` | No note has that title yet |
| `unavailable` | The paragraph is missing, is someone else's private one, or has no such version |
| `looped` | The live embed is inside the paragraph that it would show |
| `too_long` | The reply has no more room for embeds |

**A notice's** `event` is about a `note` and perhaps a `paragraph`. If its `type` is `linked` or
`embedded`, it says where `from`, and has the `sentence`. If it's `changed`, it says `how`
(`appeared`, `edited` or `vanished`) and `via` which paragraph of yours, unless you've deleted that. Its
`source` is the paragraph as it is now, if you can read it. So even a `vanished` notice has one once the
paragraph is shared again.
An `edited` one also has `was`, the source before the edit, until that version is erased. If it replaces an
unread `edited` notice, it keeps that one's `was`. When a rename connects a waiting embed or quote, the paragraph
has `appeared`. But if you have an unread `edited` notice about it, that stays as it is, and you get no other.

### Repeating a write
If a reply is lost, you can't tell whether the write was saved. So send each write with an
`idempotency-key` header of its own, such as a UUID, and retry with the same one. For a day, a repeat of a
write that succeeded gets the first reply and changes nothing, even after a restart or with memory full.
- A write that was refused runs again. If the key can't be remembered, the write is refused and nothing is saved.
- Each member has their own keys. Another method, path or body under a used one gets 409 `key_reused`.
- A member may use 100,000 keys in a day, and then a new one gets 429. When memory is nearly full, it may get
  507 once they have 1,000. Neither limit holds back a write with no key.
- This doesn't cover joining, logging in or logging out. A repeat of those gets 409, a new token and 401.

## Versions and quotes
Each write that shares a paragraph, or changes a shared one's text, makes a version, which the whole
team can list and quote. Its id is 16 characters from `0-9` and `a-f`, and is never used again. A private
paragraph has no versions.

**Editing words out doesn't take them back.** To take back something like a pasted password:
- Edit it out, list the paragraph's versions, and `DELETE` each one that has it. That tells nobody.
- Or make the paragraph private, or delete it or its note, which erases all its versions for good.

No reply shows an erased version. Its words can stay in the files in `DATA` for about a day, and in any
backup. A member keeps at most 20,000 earlier versions over all their paragraphs. Past that, an edit
erases the one that was replaced longest ago, even if it's quoted.

A quote shows its version's source as plain text, so links and embeds in it aren't followed. The quoted
author is told as of any embed. Whoever has a quote in their notes is told when its paragraph changes, but
not when something that the paragraph embeds does.

**To clear out a paragraph's drafts,** prune it. That erases its earlier versions for good, but spares
those that a shared paragraph quotes now, by any of the note's titles. It tells nobody, and happens whole or
not at all. The reply counts the earlier versions that it erased and that are left, as in
`{"erased":22,"kept":2}`. The current version stays, and is in neither count.
- **Pruning doesn't take back a pasted password that's in a spared version,** and any member can spare one
  by quoting it. `DELETE` that version on its own. The limit of 20,000 can still erase it too.
- **A quote in a private paragraph spares nothing, even your own,** since the versions that were left would
  give that paragraph away.
- Nor does a live embed, a link, a notice's `was`, or a quote that leads elsewhere or has been edited out.

## Where a sentence ends
A notice's `sentence` is one unbroken piece of the linking paragraph as it was written, and holds
the whole link or embed. A sentence ends at a line break, at `。`, `！` or `？`, or at `.`, `!` or `?`
before a space, even with `)` or an English quotation mark in between. There are three exceptions:
- A full stop doesn't end one when the next word on its line begins with a lower-case letter, of any
  alphabet, or a digit from 0 to 9, as in `Jan. 5` or `etc. (see below)`. The quotation marks and
  round brackets that open that word are skipped. A word that begins with a link or an embed doesn't
  count as lower-case, however its title is written.
- These abbreviations don't end one, whatever their case: `cf.`, `Dr.`, `e.g.`, `i.e.`, `Mr.`,
  `Mrs.`, `Ms.` and `vs.` They also count straight after any punctuation but a full stop, as in
  `notes—e.g.`
- Nothing inside a link or an embed ends one.

The rule has limits. Any other abbreviation before a capital still ends a sentence, as in
`the U.S. Navy`, and sentences that begin in lower case or with a digit run together. An abbreviation
straight after a link or an embed, as in `[[Plan]]vs.`, isn't recognized.

## Running it for a team
The server listens on `HOST` and `PORT`, and keeps its data in the folder `DATA`. **Before others can reach
it,** set `HOSTS` to its names, and `JOIN_CODE` to a secret that new members have to send as `code`.

### Members
**When someone leaves the team,** list them in `FORMER_MEMBERS` and restart the server. **Change
`JOIN_CODE` too,** or they can join again under another name. List every account that they've made.

    FORMER_MEMBERS='["bo", "Cy Lee"]' JOIN_CODE='a new secret' tmp/main

The setting is a JSON list of names, which match as they do at login. If it's malformed, or names
someone who isn't a member, the server says so and doesn't start. While a member is listed, all their
tokens get 401, and logging in gets the same reply as a wrong password. Their name stays taken, their
notes, titles and inbox work as before, and their private paragraphs stay private. Once they're off the
list, they can log in again.

**Joining** gets 400 `bad_name` if one word of the name, between spaces, has both a letter from a to z, in
either case, and a Greek or Cyrillic character (U+0370 to U+052F). So nobody can join as "ann" with a
Cyrillic а, and "Анна Smith" is fine. Members who already have such a name still log in.

That rule doesn't stop every look-alike. It allows a word that's all Cyrillic or Greek, such as "Во"
beside "Bo", one that mixes just those two or whose only Latin letters are accented, look-alikes from
other scripts, and `l` for `I` or `0` for `O`.

### Upgrading
The first start on an earlier release's data gives each shared paragraph one version, dated then, and
announces any saved text that now reads as a quote. Saved notices have no `was`.
**Copy `DATA` first,** since an earlier release won't start on upgraded data.
The upgrade is saved whole or not at all, so if it runs out of memory, raise `STET_MEMORY`.

The earliest releases also told titles apart by the quotation marks and invisible characters above. The
first start on their data connects the waiting links and embeds that now match, and sends the notices
that creating their note would.

If two notes' titles, current or old, now match, the server names them, changes nothing and doesn't
start. Run the previous release, and have one of the two notes deleted by its author. Renaming it won't
do, as a note keeps its old titles. Two such titles of one note are fine, and become one.

## Limits
- Anyone who knows `JOIN_CODE` may make several accounts, and each has its own quotas. An empty
  `JOIN_CODE` lets anyone join.
- A password can't be changed, and logging out ends only that token.
- A write visits others' private links and embeds. So its timing, or its refusal at the server's
  limits, may give away that a private paragraph refers to a title. A refusal takes about 27 accounts.
- A crowd's links may get a write refused as too large, unless it makes a paragraph private or deletes
  one. As few as two members' slowest links can do that, depending on the machine. One member's hold up
  all writers for over a second, and they can keep doing so.
- A crowd's shared quotes of a paragraph may get pruning it refused as too large, after holding up all
  writers for up to 10 seconds. That takes three or four members' slowest quotes. Nothing is erased then.
- With memory full, you can still delete a paragraph or make it private with the same text, whatever it holds
  and however many versions and embedders it has. Its notices may wait until there's room, and until then
  deleting its note gets 409 `announcing`. Pruning, or deleting a whole note, may be refused.
- With memory full, a long note may have to be read a paragraph at a time. With the disk full, nobody can log
  in or out.
- Don't lower `STET_MEMORY` on a full store. If the data takes seven eighths of it, only the smallest
  requests can run, even to take a paragraph back.
- An inbox keeps 20,000 notices of any one author's changes, and then drops the oldest, even if unread.

## What's proved, and what's only tested
`stet prove` checks the proofs, and `stet test --scripts` runs the tests.

The proofs take the store library's word for how its tables work. They also take as given the links, embeds
and quotes that are found in a text, and which titles match. Finding those, matching titles, passing on what
a request asks for and putting its reply together are only tested. No proof says that a request is accepted,
since the server may refuse it at its limits. "Gone" and "erased" mean that nobody can read it through the
server, though it may still be in `DATA`.

### The promises in SPEC.md
| Promise | Proved | Only tested |
|-|-|-|
| Authors are told of links and embeds. | A link or embed in someone else's shared paragraph has exactly one notice, however often it's repeated there. | The inbox's pages list every notice. |
| A notice shows the link's sentence. | It shows one unbroken piece of the paragraph, which holds the whole link. | That piece is no longer or shorter than the sentence. |
| Embedders are told of changes. | A notice shows the paragraph only to someone who may read it. | The right members are told of each change, at any depth. |
| A rename never breaks a link or announces it again. | Every title still leads to its note, and each link's notice stays as it was. | A rename spares an unread `edited` notice. |
| A private paragraph never shows through an embed. | At every depth, only paragraphs that the reader may read are expanded. | No reply, count or inbox gives away that it exists. |
| An embed loop is cut at the first repeat, and marked. | A live embed of a paragraph that the reader may read is `looped` exactly when it repeats one above it. | An embed is `too_long` only when the reply is full. |
| A waiting link connects when its note is created. | A link waits only while no note has its title, and a new note's title leads to that note. | `GET /waiting` lists the right titles. |

### Everything that's proved
**Signing in**
- No token signs in a member who was found in `FORMER_MEMBERS`.

**Reading**
- A paragraph's text is given out for a reader only if it's shared or theirs, in a note or in a
  notice. At every depth of embedding, only such paragraphs are expanded, and someone else's private one
  gets the same status as a missing one.
- No paragraph is expanded inside itself, and expansion always ends. A live embed of a paragraph that the
  reader may read gets the status `looped` exactly when it repeats one above it.
- A link is `waiting` only while no note has its title.
- A notice's sentence is one unbroken piece of the linking paragraph, and holds the whole link or
  embed, brackets and all.

**Writing**
- A new or renamed note has the title that it was given, and a paragraph is saved with the text and
  the privacy that it was given.
- A note or a paragraph that's deleted is gone. Writing or deleting one paragraph changes no other.
- After a rename, every title that led to a note still leads to it.
- Erasing a version, deleting a paragraph, and making it private without lengthening its text all ask to use
  a full store's reserve.

**Ownership.** These hold for every route and job, and are also checked on every write.
- Nobody changes someone else's note or its paragraphs, or gives it a title.
- No title is taken away from a note that exists.
- An inbox's latest number and its read mark never go back, and only its owner moves the mark.

**Notices of links.** These hold for every route and job, starting from an empty store (src/validity.stet).
- When someone else's shared paragraph links to your note or paragraph, you have exactly one notice of
  that, however often it repeats the link, and even if the link was waiting. Its embeds and quotes of your
  paragraph make one more. No such notice outlives its link, or stays once the linking paragraph is private.
- Every title and paragraph belongs to a note.

These rest on those two:
- Reading an inbox finds the link, the paragraph and the notes that each notice needs.
- A rename leaves each link's notice as it was, and only announces links that didn't lead to their
  note before. Going back to an old title changes no inbox at all.
- Adding, editing or deleting a private paragraph on its own changes no inbox.

**Versions.** These hold for every route and job, starting from data that has none (src/version_rules.stet).
- A version's words never change, and one that's erased never comes back. A new version's id is above
  those of every earlier write.
- A private or deleted paragraph has no versions. Erasing one version takes its words away, and changes
  no inbox.
- A quote is given exactly its version's words, unless it's `too_long`, and is `unavailable` if there are
  none. It's never `looped`, and nothing inside it is expanded.
- A list of versions is given out only for a paragraph that the reader may read, and each item has the
  words of a version that isn't erased. A notice's `was` is the words of the version that it was saved
  with, for just as long as that isn't erased.

**Pruning**
- It erases exactly that paragraph's earlier versions that no shared paragraph quotes, by any of its note's
  titles. Every other version keeps its id and its words.
- It changes no note, paragraph, current version or inbox.
- It fails unless the caller is the note's author and the paragraph exists.

**The upgrade** is the one change that may move or merge titles.
- If it finishes, each saved title still belongs to the same note.
- The notice of a link that still leads to its note stays as it was, and no link gets a second one.
- Afterwards, each shared link, embed or quote that leads to someone else's note has its notice. That
  assumes sound old data: every title and paragraph had a note, and no link's notice was repeated, in the
  wrong inbox, or from a deleted paragraph.
- Once the data is marked as upgraded, nothing removes the mark.

### Everything that's only tested
Much of this is tested against a plain model. After each of many random steps, every field of each note,
each inbox, each list of versions and the waiting list is compared with the model's.

**Signing in**
- Members can join, log in and log out, and only the names that are allowed can join.
- A former member is found by name, can't log in, and gets 401 from every route that needs a token.
- Each route asks who's calling.

**Reading**
- No reply, count or inbox gives away that a private paragraph exists. Scenes are run in two
  worlds that differ in adding, editing or deleting one, in making one private or deleting it, and in
  creating, renaming or deleting a note that has one. Random steps are compared in the same way,
  including whether notices are sent at once or by a job.
- An embed is `too_long` only when the reply is full.
- A notice's sentence ends where it should. It's compared with those of random paragraphs whose ends are known.
- Each list's pages add up to the whole list.

**Writing**
- Writes at the same time don't interfere, and a change and its notices survive a crash together.
- A repeat under an `idempotency-key` changes nothing, with or without room (src/repeats.tests and
  test/full_repeats.py).

**Notices of changes**
- The right members are told of a change to what they've embedded, including after a rename, and notices
  stay as they were through other writes. A rename spares an unread `edited` notice.
- A notice is saved with the right version as its `was`.
- An inbox keeps at most 20,000 notices of one author's changes. That's also checked on every write.

**Versions and pruning**
- No version is lost, which the proofs alone would allow. Each edit makes one, and editing, erasing or
  deleting takes no more of them than it should.
- One write's ids differ from each other, a list leaves no version out, and a quote is `outdated` just
  when it should be.
- Only its author replaces or erases a version, and a member keeps at most 20,000 earlier ones. Those are
  also checked on every write.
- Pruning gives the right counts and statuses, and is saved whole or not at all.

**The upgrade**
- It runs before any route or job, and only once, whatever fails. It refuses only two notes' titles that match.
- It gives each shared paragraph a version, and a link that matched a title still matches it.
- It tells the right members of the embeds that connect.
- slow/upgrade.py, which is run by hand, tries it on earlier releases' own data, up to 600,000 embeds, and
  goes back after a refusal.

**Crowds and full memory**
- The quotas hold, and each route copes with the most work that one member can give it (test/largest.py,
  test/most_versions.py and test/largest_prune.py).
- A write that's refused as too large leaves its note and every inbox as they were (test/crowd.py).
- An author can make private or delete a paragraph that 600,000 others embed, whose members are all told,
  even after a crash (test/crowd.py). She can also make one private that 240,000 private embeds lead to
  (test/private_crowd.py).
- A full store accepts the writes that ask for its reserve. A paragraph can be taken back even once that's
  used up, and its embedders are told when there's room (test/full_*.py and test/no_reserve.py).
- Finding a crowd to tell takes little memory (test/tight_crowd.py and test/tight_shapes.py).

### What nothing checks
- Nothing checks what's given away by timing, or by a refusal at the server's limits.
- The two rules under "Notices of links" aren't checked as the server runs. So a release that changed what
  counts as a link would have to mend the saved notices.
