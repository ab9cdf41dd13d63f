# Reviews

## 2027-01-08, of feb9c6b
Three bugs, each seen on the built server. None is in pruning.

### Bugs
To *fill the store*, run with `STET_MEMORY=512M`, and have Bo add private notes until even an empty one
gets 507, as `fill` in test/driver.py does. That's within one member's quotas.

**1. With memory full, an author can be left with no way to take a paragraph back.**
- Input: Ann has notes `N0` to `N9`, each with 200 shared paragraphs, `p0` to `p199`, that say `x`. Her
  `Hub` has 10 paragraphs, each of which embeds all of one of those notes. Thirty other members each embed
  `Hub`'s 10. Fill the store. Ann makes the 2,000 private in order, with the same text, and pauses for 3 s
  after each note.
- Right: 204 each time, by rule 11 in NOTES.md. README.md says that the reserve is "enough to take a
  paragraph back however many versions, quotes and embeds it has", and that only the notices may wait.
- Got: 503 `unavailable` for about half of each note from `N4` on, and for exactly 100 of each from `N6`
  on, in two runs of two. Two minutes later, with no other callers, making `N9`'s `p199` private or
  deleting it still got 503. Editing it got 507, deleting its note got 409 `announcing`, and Bo could
  still read it. She could make it private once Bo had deleted some of his notes. With one note and three
  embedders, all 200 got 204.

**2. With memory full, a paragraph that holds 80 embeds can't be made private.**
- Input: Ann's `Log` has shared paragraphs `p0` to `p79`. Her `Plan` has a shared paragraph of 1,036 bytes,
  `secret ![[Log#p0]] ![[Log#p1]] … ![[Log#p79]]`, which nobody embeds. Fill the store. She `PUT`s the same
  text with `"private":true`.
- Right: 204. NOTES.md says that the reserve lets me "make it private if its text doesn't grow".
- Got: 507 `memory`, and Bo still read it. That was 12 tries of 12 in the last run, at 512M and 1G, though
  one earlier try at 1G went through. With 100 embeds, dropping the first word didn't help. With 60 it got
  204. She can still delete it, or make it private as `x`, but either loses its text.

**3. A known abbreviation straight after a link cuts the sentence.** This one is minor.
- Input: Ann has `Plan`, and Cy writes `Compare [[Other]]vs. [[Plan]] today.`
- Right: her notice has the whole sentence. README.md says that `vs.` counts "straight after any
  punctuation but a full stop", and `See [1]cf. [[Plan]] now.` does come whole.
- Got: `[[Plan]] today.`

### For the owner to decide
README.md or NOTES.md allows most of these. Each was seen, and could hurt a user.
- **Two members can stop a third from creating or deleting a note,** where README.md says four and NOTES.md
  says some 80,000 links. Each wrote 20,000 links or quotes to a title of 200 U+1D160, and the write got
  422 after 5 s. It depends on the machine. Pruning took 8.6 s with three such members, and got 422 with four.
- **Pruning erases a version that only my own private paragraph quotes.** That quote is then `unavailable`
  for good, and the reply doesn't warn me. This is the open question in NOTES.md.
- **Saving as I type can erase what others quoted.** After 20,001 saves of another paragraph, a version
  that pruning had spared was gone, and Bo's quote was `unavailable`.
- **A rename can hide an unread edit.** Bo embeds `Plan#p0`, and has an unread `edited` notice with `was`
  "Budget 40." and `source` "Budget 90." He also has a waiting `![[Roadmap#p0]]`. Ann renames `Plan` to
  `Roadmap`, and his only notice now says `appeared`, with no `was`.
- **Anyone can take a deleted note's title, and so its embeds.** Ann deleted `Plan`, Cy made his own, and
  Bo's `I agree: ![[Plan#p0]]` showed Cy's words. Bo was told.
- **An empty `JOIN_CODE` lets anyone join,** as an unset one does. That includes a former member, under a
  new name.
- **Look-alikes:** the Cyrillic "Во" joins beside "Bo", and the full-width "ａｎｎ" beside "ann".
  `[[Q3 – goals]]` waits although "Q3 - goals" exists.
- **Timing gives away a private link.** With 200 private links to `Layoffs`, creating that note took a
  median of 1.2 ms over 200 tries, against 0.96 ms for another title.
- **Taking words back has limits.** A deleted password was still in `DATA` straight afterwards, and any
  member's quote keeps a version from being pruned.
- **An inbox drops unread notices.** After 20,200 of one author's paragraphs had changed, it kept 20,000.

### Tried, with nothing wrong
- 9,000 random steps by three members over HTTP, with 12 kills, against a separately written model. After
  each, it compared every reader's expanded text, every inbox, every list of versions and pruning's counts.
- 300 races each of pruning against a new quote, and of two members for one title.
- A stranger, a former member, another member's cursor and idempotency key, and repeated writes.
- Odd titles, names, paths and cursors, and a body that has `private` twice.
- Reading notes, inboxes and `/waiting` with the most and the slowest links. None took over 0.4 s.
- A second server on the same data, which is refused. A journal that's cut in half starts with the earlier
  writes, and the log says that it was torn.

Not tried: upgrading earlier releases' data, a full disk, and whether erased words leave `DATA` in a day.
