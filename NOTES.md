# Notes

## Open questions
- **Who is in the team?** The spec doesn't say how people become members. One server is one team's
  notebook. Whoever knows its `JOIN_CODE` may sign up, or anyone if it has none. Nobody can leave or
  be removed yet.
- **Who may edit a shared note?** Only its author. Everyone else responds by linking and embedding.
- **Who may see a private paragraph?** Only its author, who also sees it through embeds. Titles are
  never private, since anyone can link to one.
- **May an old title be used again?** Not while its note exists, since that would redirect the links
  that use it.

## Rules that must always hold
1. Nobody but me sees my private paragraph, or can tell it from one that doesn't exist: not in my
   note, not through an embed however deeply nested, and not in an inbox.
2. Renaming my note never breaks a link to it, and never announces a link again.
3. An embed loop is cut at the first repeat, and marked.
4. A link to a note that doesn't exist yet connects when that note is created.
5. I'm told once of each link to my note or embed of my paragraph, and I'm told when anything that
   I've embedded changes.
6. Nobody but me changes my note.
