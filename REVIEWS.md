# Reviews

## 2027-01-08, of feb9c6b
Three bugs, each seen on the built server. None is in pruning.

### Bugs
To *fill the store*, run with `STET_MEMORY=512M`, and have Bo add private notes until even an empty one
gets 507, as `fill` in test/driver.py does. That's within one member's quotas.

**1. With memory full, an author can be left with no way to take a paragraph back.**
- Input: Ann has notes `N0` to `N9`, each with 200 shared paragraphs, `p0` to `p199`, that say `x`. Her
  `Hub` has 10 paragraphs, each of which embeds all of one of those notes. Thirty other members each embed
  `Hub`'s 10. Fill the store. Ann makes the 2,000 private in order, with the same text, and pauses for 3 s
  after each note.
- Right: 204 each time, by rule 11 in NOTES.md. README.md says that the reserve is "enough to take a
  paragraph back however many versions, quotes and embeds it has", and that only the notices may wait.
- Got: 503 `unavailable` for about half of each note from `N4` on, and for exactly 100 of each from `N6`
  on, in two runs of two. Two minutes later, with no other callers, making `N9`'s `p199` private or
  deleting it still got 503. Editing it got 507, deleting its note got 409 `announcing`, and Bo could
  still read it. She could make it private once Bo had deleted some of his notes. With one note and three
  embedders, all 200 got 204.

**2. With memory full, a paragraph that holds 80 embeds can't be made private.**
- Input: Ann's `Log` has shared paragraphs `p0` to `p79`. Her `Plan` has a shared paragraph of 1,036 bytes,
  `secret ![[Log#p0]] ![[Log#p1]] … ![[Log#p79]]`, which nobody embeds. Fill the store. She `PUT`s the same
  text with `"private":true`.
- Right: 204. NOTES.md says that the reserve lets me "make it private if its text doesn't grow".
- Got: 507 `memory`, and Bo still read it. That was 12 tries of 12 in the last run, at 512M and 1G, though
  one earlier try at 1G went through. With 100 embeds, dropping the first word didn't help. With 60 it got
  204. She can still delete it, or make it private as `x`, but either loses its text.

**3. A known abbreviation straight after a link cuts the sentence.** This one is minor.
- Input: Ann has `Plan`, and Cy writes `Compare [[Other]]vs. [[Plan]] today.`
- Right: her notice has the whole sentence. README.md says that `vs.` counts "straight after any
  punctuation but a full stop", and `See [1]cf. [[Plan]] now.` does come whole.
- Got: `[[Plan]] today.`

### For the owner to decide
README.md or NOTES.md allows most of these. Each was seen, and could hurt a user.
- **Two members can stop a third from creating or deleting a note,** where README.md says four and NOTES.md
  says some 80,000 links. Each wrote 20,000 links or quotes to a title of 200 U+1D160, and the write got
  422 after 5 s. It depends on the machine. Pruning took 8.6 s with three such members, and got 422 with four.
- **Pruning erases a version that only my own private paragraph quotes.** That quote is then `unavailable`
  for good, and the reply doesn't warn me. This is the open question in NOTES.md.
- **Saving as I type can erase what others quoted.** After 20,001 saves of another paragraph, a version
  that pruning had spared was gone, and Bo's quote was `unavailable`.
- **A rename can hide an unread edit.** Bo embeds `Plan#p0`, and has an unread `edited` notice with `was`
  "Budget 40." and `source` "Budget 90." He also has a waiting `![[Roadmap#p0]]`. Ann renames `Plan` to
  `Roadmap`, and his only notice now says `appeared`, with no `was`.
- **Anyone can take a deleted note's title, and so its embeds.** Ann deleted `Plan`, Cy made his own, and
  Bo's `I agree: ![[Plan#p0]]` showed Cy's words. Bo was told.
- **An empty `JOIN_CODE` lets anyone join,** as an unset one does. That includes a former member, under a
  new name.
- **Look-alikes:** the Cyrillic "Во" joins beside "Bo", and the full-width "ａｎｎ" beside "ann".
  `[[Q3 – goals]]` waits although "Q3 - goals" exists.
- **Timing gives away a private link.** With 200 private links to `Layoffs`, creating that note took a
  median of 1.2 ms over 200 tries, against 0.96 ms for another title.
- **Taking words back has limits.** A deleted password was still in `DATA` straight afterwards, and any
  member's quote keeps a version from being pruned.
- **An inbox drops unread notices.** After 20,200 of one author's paragraphs had changed, it kept 20,000.

### Tried, with nothing wrong
- 9,000 random steps by three members over HTTP, with 12 kills, against a separately written model. After
  each, it compared every reader's expanded text, every inbox, every list of versions and pruning's counts.
- 300 races each of pruning against a new quote, and of two members for one title.
- A stranger, a former member, another member's cursor and idempotency key, and repeated writes.
- Odd titles, names, paths and cursors, and a body that has `private` twice.
- Reading notes, inboxes and `/waiting` with the most and the slowest links. None took over 0.4 s.
- A second server on the same data, which is refused. A journal that's cut in half starts with the earlier
  writes, and the log says that it was torn.

Not tried: upgrading earlier releases' data, a full disk, and whether erased words leave `DATA` in a day.

## 2027-01-08, a second review, of d9c0338
The code is the same, so this looks where the review above didn't. Two more bugs, each seen on the built server.

### Bugs
**1. Retrying a write that was made with memory full destroys later work.**
- Input: Ann's `Plan` has shared paragraphs `p0` and `p1`, which both say `Budget 40.` Three other members
  each embed both. Fill the store, as above. She deletes `p0`, and makes `p1` private with the same text, each
  under its own `idempotency-key`. Both get 204. Bo deletes 20 of his large notes. She writes a new `p0`,
  `New work.`, and changes the private `p1` to `New private work.` Her client then sends the first two
  requests again, with the same keys, as it would if their replies had been lost.
- Right: 204 for both, and nothing changes. The server treats repeats that way when the first request had
  room, and `stet doc IDEMPOTENCY` says that it does. README.md doesn't mention the header.
- Got: 204 for both, but the new `p0` was deleted, and `p1` was back to `Budget 40.` Neither has versions to
  get the words back from. That was four runs of four, one with three embedders and the rest with ten. A
  repeat of the `DELETE` straight after the first gets 404.

**2. A crowd is never told that a paragraph has vanished, although the store isn't full.** It takes a very
large crowd for the memory.
- Input: run with `STET_MEMORY=512M`, and don't fill the store. Ann has `Plan`, with a shared `p0`. Thirty
  members each have 100 notes of 200 shared paragraphs that say `![[Plan#p0]]`. She makes `p0` private.
- Right: 204, and they're told "a moment later", as NOTES.md says. README.md gives this very size, 600,000
  embeds, as tested, and lets notices wait only when the store is full.
- Got: 204, but after three minutes the inbox that was watched was still empty, and deleting her note got 409
  `announcing`. The store then took another 116 MB of notes. In a second run, none of the 30 had been told
  three minutes after a restart. The log repeats "it ran out of memory". It was the same with 25, 35 and 40
  members, and with 20 the notice came. After a restart with 1G, all 30 were told in about a minute.

### For the owner to decide
- **One member can keep everyone's writes slow for as long as they like.** Bo wrote 1,800 paragraphs, each
  with `[[Hard]]` and nine links to a title of 200 U+1D1C0, and then kept creating and deleting his own `Hard`.
  Each of Ann's 28 writes to make a paragraph private took 1.6 to 4.2 s. Nothing held him back.
- **With memory full, a long note can't be read.** One with 150 paragraphs of 8,000 bytes got 503 with no
  other callers, and one with 100 got 200. A paragraph could still be read by its name. README.md doesn't say so.
- **A leaked password can't be changed,** as there's no route for it, and logging out leaves the member's other
  tokens working. Only `FORMER_MEMBERS` stops the thief, and then nobody can change or take back those notes.
- **With the disk full, nobody can log in or out.** Both got 507, and the token went on working.
  `GET /healthz` still said `ok`.
- **A notice can contradict itself.** Bo was told that a paragraph had `vanished`, and removed his embed. Ann
  shared it again. His notice still said `vanished`, but had the `source` "Budget 90."
- **One write can bury an inbox.** A note with `[[Plan#0]]` to `[[Plan#599]]` in each of 30 paragraphs gave
  Ann 18,000 unread notices, about paragraphs that don't exist. She can't mark them read without the earlier ones.
- **After 100,000 writes with an `idempotency-key` in a day,** making a paragraph private with a new key got
  429. Without a key it got 204.
- **More look-alikes:** "Cy Lee" with two spaces joins beside "Cy Lee", and "O’Neil" beside "O'Neil". The
  title "❤ Love" can coexist with the same plus U+FE0F, and a title may be just U+200D or U+3164.
- **A long title doesn't match in its decomposed spelling,** if that's over 200 characters. With a note titled
  70 of `한`, or 101 of `é`, such a link was plain text, and looking it up got 400.
- **A closing `」` goes to the next sentence.** `「行く。」[[Plan]]を見て。` gives `」[[Plan]]を見て。`

### Tried, with nothing wrong
- Upgrading 18 random notebooks that were written by builds of 5361c27, 25ab8ea and f8788da, with accents,
  quotation marks and invisible characters in their titles. Titles, links, saved notices' numbers and read
  marks, first versions and the new notices of links were right.
- Upgrading 1,500,000 paragraphs from each of those. With 512M it was refused, and the old release still
  started. With 2G it worked. The two earliest releases also still started after a clash of titles.
- A full disk and a failing sync, by injecting errors into the server's system calls. No refused write took
  effect, even after a kill. Reads went on, and writes came back without a restart.
- A deleted note's words were gone from `DATA` five seconds after a restart.
- Restarting and logging in with memory full, and 32 of the largest reads or bodies at once. Some of those got
  500 or 503, and the server stayed up.
- Invisible characters in names, a former member's login with odd spellings and passwords, and paging past the
  longest titles.

Not tried: whether erased words leave `DATA` in a day without a restart, restoring a backup, and changing the clock.
