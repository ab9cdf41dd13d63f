# Notes

## Rules that must always hold
1. Nobody but me sees my private paragraph, or can tell it from one that doesn't exist: not in my
   note, not through an embed or a quote however deeply nested, not in a list of versions, and not in
   an inbox. This needn't hold for timing, or for a refusal at the server's limits.
2. Neither a rename nor an upgrade breaks a link to my note, or announces one again. My note's old
   titles stay reserved for as long as it exists.
3. An embed loop is cut at the first repeat, and marked.
4. A link to a note that doesn't exist yet connects when that note is created.
5. I'm told once of each link to my note or embed of my paragraph. I'm told when anything that I've
   embedded changes. If it's taken back with memory full, I'm told once there's room for the notice.
6. The sentence in a notice is one unbroken piece of the linking paragraph as it was written, and
   holds the whole link or embed. If the sentence changes, even by a change to how sentences are found,
   the notice keeps its number, and stays read if I've read it.
7. Nobody but me changes my note, or erases its versions.
8. One server is one team, whose members all see its shared paragraphs.
9. While I'm listed as a former member, I can read nothing and change nothing, by any route or token.
10. I can make my paragraph private or delete it, however many versions, embeds and quotes it has. Full
    memory doesn't stop me either, if I don't change its text and send no `idempotency-key`.
11. What one member can make the server store is bounded, including in others' inboxes.
12. A quote shows exactly its version's words, or none, whatever is later edited, renamed, deleted or
    created. A version's id is never used again.
13. An erased version is gone for good, whether I erased it on its own or by pruning: no list of versions,
    quote or notice shows it. Making a paragraph private, or deleting it or its note, erases all its versions.
14. Pruning happens whole or not at all, and never changes my paragraph's text or current version, or any
    other paragraph's versions.
15. A write that succeeded under an `idempotency-key` is never done again by a repeat within a day. If
    the key can't be remembered, the write is refused and nothing is saved.

## Other rules
These add to SPEC.md and README.md.

### Members and quotas
- An empty `FORMER_MEMBERS` lists nobody. Once a member is off the list, their tokens work again, unless
  they've expired or been logged out.
- A note has at most 200 paragraphs. A member has at most 10,000 titles (old ones too), 50,000
  paragraphs and 20,000 links and embeds, for which each `[[` counts. Past that, a write gets 409.

### Titles and paragraphs
- A title has 1 to 200 characters on one line, counting the invisible ones that matching ignores. It can't
  hold `[`, `]`, `#`, a tab, another control character or a mark of text direction.
- Turkish `İ` and `ı` don't match `i` and `I`.
- Titles are never private, since anyone can link to one.
- A note from an early release may have a title of only spaces and those invisible characters. All such
  titles match each other, and can be linked to.
- A paragraph's name has 1 to 60 of `a-z`, `0-9`, `-` and `_`, and can't be changed. Its text has 1
  to 8,000 bytes.

### Links and embeds
- Brackets that don't hold a valid title and name, or hold over 1,000 bytes, are plain text. So is
  the `!` in `![[Title]]`. There's no way to escape a link.
- Renaming a note to a title that links are waiting for connects them, as creating it would.
- Deleting a note frees all its titles. Links to it and embeds of it wait again, and connect to whichever
  note takes the title next, whoever writes that.
- `GET /waiting` shows the first 10 paragraphs that wait for each title, and counts them all.
- An author sees their own private paragraph through embeds too.
- A reply expands up to 2 MB of embedded text, in which each further link or embed counts as 1 KB.
  The embeds after that are `too_long`, and each paragraph can still be read on its own. What a quote
  shows is plain text, so only its size counts.

### Versions
- A quote's id may have spaces around it, as its title and name may. One with capitals is malformed.
- A version's id isn't a secret, and can be guessed from its time.
- Pruning my own private paragraph gives 200 with both counts 0, since it has no versions.
- A shared quote spares its version from pruning even if it's a former member's, is in the paragraph that's
  pruned, or shows as `too_long`.

### Notices
- Nobody is told of their own links or changes, or of a link in a private paragraph until it's shared.
- One paragraph's links to the same note or paragraph make one notice, whichever titles they use. The author
  is told even if the paragraph or the version that's named is missing or private.
- A link's notice shows its sentence as it is now. A link that's removed or made private, and then comes
  back, gets a new notice.
- A member has embedded whatever shows in their own notes, at any depth. They keep only the latest
  notice about each such paragraph. One that's made private has `vanished`, like one that's deleted.
- An `edited` notice that replaces an unread one with no `was` has none either, whether that version
  was erased or the notice is older than versions. One that replaces an unread `appeared` has its own.
- Upgrading the earliest releases' data may replace an unread `edited` notice with `appeared`, if it connects
  an embed of that paragraph.
- Notices don't expire.

### Crowds and full memory
- A write and its notices are one change. So one that affects hundreds of thousands of links may be refused
  as too large, and then nothing is saved.
- Taking a paragraph back takes effect at once, but its notices wait a moment if many shared embeds lead to
  it. "Many" is some 24,000 if 10 members have notes and 4,400 if 100 do, or fewer by way of very long titles
  or renamed notes. With memory full, three members to tell can be enough to make them wait.
- A notice that had to wait goes by the embeds when it's sent. If a paragraph in between has been taken back
  too by then, those who embedded that one are told only of it.
- With memory full, I can erase a version. Editing a shared paragraph needs room, since it keeps the old
  words too. With the disk full, every write gets 507, and a paragraph stays shared.
