# Notes

## Open questions
- Should a notice that had to wait go to those who embedded the paragraph when it was taken back? There may
  be no room to record them, so it goes by the embeds when it's sent. If a paragraph in between has been taken
  back too by then, those who embedded that one are told only of it.
- Should upgrading the earliest releases' data spare an unread `edited` notice, as a rename does? It was asked
  to send what creating the note would, so for now an embed that it connects replaces that with `appeared`.

## Rules that must always hold
1. Nobody but me sees my private paragraph, or can tell it from one that doesn't exist: not in my
   note, not through an embed or a quote however deeply nested, not in a list of versions, and not in
   an inbox. This needn't hold for timing, or for a refusal at the server's limits.
2. Renaming my note never breaks a link to it, and never announces a link again.
3. An embed loop is cut at the first repeat, and marked.
4. A link to a note that doesn't exist yet connects when that note is created.
5. I'm told once of each link to my note or embed of my paragraph, and I'm told when anything that
   I've embedded changes.
6. Nobody but me changes my note, or erases its versions.
7. One server is one team, whose members all see its shared paragraphs.
8. My note's old titles stay reserved for as long as it exists.
9. The sentence in a notice is one unbroken piece of the linking paragraph as it was written, and
   holds the whole link or embed.
10. A change to how sentences are found announces nothing again. A notice that I already have keeps
    its number, and stays read if I've read it.
11. However many versions, embeds and quotes my paragraph has, I can make it private or delete it.
12. What one member can make the server store is bounded, including in others' inboxes.
13. While I'm listed as a former member, I can read nothing and change nothing, by any route or token.
14. A link that led to a note before an upgrade still leads to that note, and isn't announced again.
15. A quote shows exactly its version's words, or none, whatever is later edited, renamed, deleted or
    created. A version's id is never used again.
16. No list of versions, quote or notice shows an erased version. Making a paragraph private, or
    deleting it or its note, erases all its versions for good.
17. Pruning never changes my paragraph's text or current version, or any other paragraph's versions.
18. A version that pruning erases is gone for good, just as if I'd erased it on its own.
19. Pruning happens whole or not at all.
20. A write that succeeded under an `idempotency-key` is never done again by a repeat within a day. If
    the key can't be remembered, the write is refused and nothing is saved.
21. Full memory never stops me from deleting my paragraph, or making it private with the same text, if
    I send no key.
22. Once there's room for the notices, everyone who embeds a paragraph that I've taken back is told.

## Other rules
- Whoever knows the server's `JOIN_CODE` may sign up, or anyone if it has none.
- An empty `FORMER_MEMBERS` lists nobody. Once a member is off the list, their unexpired tokens work again.
- An author sees their own private paragraph through embeds too. Titles are never private, since
  anyone can link to one.
- A title has 1 to 200 characters on one line, without `[`, `]` or `#`. The invisible characters that
  matching ignores still count toward that. Turkish `İ` and `ı` don't match `i` and `I`. A title can't
  hold a tab, another control character or a mark of text direction.
- A saved note whose title has only those invisible characters and spaces keeps it. All such titles
  match each other, and a link to one is still a link.
- A paragraph's name has 1 to 60 of `a-z`, `0-9`, `-` and `_`, and can't be changed. Its text has 1
  to 8,000 bytes.
- Brackets that don't hold a valid title and name, or hold over 1,000 bytes, are plain text. So is
  the `!` in `![[Title]]`. There's no way to escape a link.
- A quote's id may have spaces around it, as its title and name may. One with capitals is malformed.
- A version's id isn't a secret, and can be guessed from its time.
- Pruning my own private paragraph gives 200 with both counts 0, since it has no versions.
- A former member's shared quotes still spare versions from pruning, and so does a paragraph's quote of
  its own earlier version, or one that a reply shows as `too_long`.
- Renaming a note to a title that links are waiting for connects them, as creating it would.
- The unread `edited` notice that a rename spares can still be dropped as the oldest of 20,000, below.
- Deleting a note frees all its titles. Links to it wait again, and connect to whichever note takes
  the title next.
- Nobody is told of their own links or changes, or of a link in a private paragraph until it's shared.
- One paragraph's links to the same note or paragraph make one notice, whichever titles they use. Its
  live embeds and quotes make one more. The author is told even if the paragraph or the version that's
  named is missing or private.
- A link's notice shows its sentence as it is now. It's withdrawn when the link is removed or made
  private, and a link that comes back is new.
- In finding sentences, a line break is a line feed, and a word is whatever lies between spaces. So
  a quotation mark or a bracket with a space after it doesn't open the next word, and a full stop
  before it ends the sentence.
- A member has embedded whatever shows in their own notes, at any depth. They keep only the latest
  notice about each such paragraph. One that's made private has `vanished`, like one that's deleted.
- An `edited` notice that replaces an unread one with no `was` has none either, whether that version
  was erased or the notice is older than versions. One that replaces an unread `appeared` has its own.
- Notices don't expire. But an inbox keeps at most 20,000 about any one author's changes, and the next
  replaces the oldest of those, even if it's unread.
- A reply expands up to 2 MB of embedded text, in which each further link or embed counts as 1 KB.
  The embeds after that are `too_long`, and each paragraph can still be read on its own. What a quote
  shows is plain text, so only its size counts.
- `GET /waiting` shows the first 10 paragraphs that wait for each title, and counts them all.
- A note has at most 200 paragraphs. A member has at most 10,000 titles (old ones too), 50,000
  paragraphs and 20,000 links and embeds, for which each `[[` counts. Past that, a write gets 409.
- A write and its notices are one change. So one that affects hundreds of thousands of links, or
  paragraphs that hold some 80,000 with the slowest titles, may be refused as too large, and then
  nothing is saved.
- Making a paragraph private or deleting it is the exception. It takes effect at once. If many
  shared embeds lead to it, those who embed it are told a moment later, going by the embeds as they
  are then. Until that's done, deleting its note gets 409 `announcing`. "Many" is some 24,000 if 10
  members have notes and 4,400 if 100 do, or fewer by way of very long titles or renamed notes.
- When the store's memory is full, I can also erase a version. Editing a shared paragraph needs room, since
  it keeps the old words too. When the disk is full, every write gets 507, and a paragraph stays shared.
- If full memory has no room for the notices of taking a paragraph back, as with three or more members to
  tell, they're sent later, as they are for many embeds.
