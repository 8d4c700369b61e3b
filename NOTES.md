# Notes

## Rules that must always hold
1. The funded projects never cost more than the budget, even by a cent.
2. My ballot is either counted, or listed with the reason that it was refused.
3. If I chose two projects that were later merged, the merged project gets one vote from me.
4. A withdrawn project gets no votes and no money, and my other choices still count.
5. A ballot that broke the voting limits isn't counted, and nobody is counted twice.
6. Whenever a count is made, every committed project is funded, even with no votes. The others then
   have their turns in order of votes, and none is passed over while there's money for it at its turn.
7. A number on my ballot means the project that my polling place listed under it, at that cost. Only
   the catalog can give that listing another name or cost, and then the merged file shows it.
8. Nothing is counted if two files name the same place, however its name is accented, or if they differ
   on the budget, a limit or a cost that the catalog doesn't settle.
9. No slip in naming `--out` ever overwrites a polling place's file, the delegates' list or the catalog.
10. A catalog never changes whether my ballot is within the voting limits.
11. A catalog's row never changes a listing whose name isn't the row's filled `name_as_sent`. This is
    about the listing that the row names. A cost that it settles is still the whole project's.
12. Committing a project never changes whether my ballot is counted, or any project's votes.
13. No line within a quoted cell is ever counted as a ballot.

## Other rules
- Files follow Pabulib's .pb layout, with approval ballots only.
- There's one budget for the city, which every file repeats.
- The limits apply to a ballot as it was cast, with the costs that the voter saw. So a merge can't put
  a good ballot outside them, and a ballot with too many choices stays refused after a merge.
- A project that doesn't fit is passed over, and the money goes on to the next that fits. A tie goes to
  the cheaper project, and then to the one whose name sorts first.
- A project is recognized by its name. Two spellings are two projects, until the catalog gives them one
  name or the delegates merge them.
- Two neighborhoods can each have their own "Creche" only if the catalog renames one. Otherwise, at the
  same cost they're taken for one project, and at different costs the run stops.
- A project is spelled as at the first place that lists it, after the catalog's names are applied. A
  name that the catalog changes only in case or spacing still matches, so it isn't in `CATALOG`.
- A catalog's row settles the cost of the project that its listing ends up in. Two rows may settle one
  project at the same cost. A row with neither a name nor a cost changes nothing, but still has to name
  a listing that no earlier row had.
- `--listings` writes a `'` before a place or a number that looks like a formula. A catalog may keep it.
- `--listings` prints no summary and no warnings.
- The `Same project?` line is only about accents, including the cedilla and the tilde. Names that
  differ in a dash or an apostrophe don't get one.
- A merged project costs what the delegates say, or else the sum of its parts.
- A voter id means the same person at every polling place only with `--citywide-ids`.
- A ballot's row with only the word meta, projects or votes is taken for a second heading, so the run
  stops and gives its line.
- A ballot is refused whole if its row can't be read, has no voter id, repeats a project or has a
  number that its place doesn't list. Any other mistake in a file stops the run, and nothing is saved.
- An open quote stops the run on any line of any input, even one that's otherwise blank, a heading or
  unreadable. It's reported ahead of any mistake in that file's rows.
- A CR alone doesn't end a row. Ballots that are joined by one are refused together, as one row.
- A ballot is refused if all of its projects were withdrawn. A blank one counts if `min_length` is 0.
- A voter's first ballot within the limits is their only one. With `--citywide-ids`, "first" goes by
  the places' names, so the order of the files never matters.
- Voter ids and project numbers are compared as they're written, so 07 isn't 7.
- Accents tell projects' names apart, so Praça isn't Praca. One place can't list the same name twice,
  once the catalog's names are applied.
- A catalog's `polling_place` needs the same accents as that place's own file.
- Any kind of space in a name, such as a no-break or a thin one, matches a plain space.
- Invisible characters, such as a zero-width space, a soft hyphen, a DOS end-of-file mark or a spare
  CR at a line's end, are dropped from every cell. Other control characters are kept. An accent that's
  stored apart from its letter is joined to it. A refused ballot's `as_sent` is left as it was.
- A project with no votes isn't funded, unless it's committed.
- The committed projects have to fit in the budget at the costs that the whole list leaves them. So
  they may be over it partway down, if a later merge brings them back within it. If they're still over
  it, the run stops with the list's name, their cost and the budget, and nothing is saved.
- A committed project can't be merged into another, even if that one is committed too.
- A place's own setting named `committed` is carried like any other. Its key is taken only in a count
  that has committed projects.
- A merged project keeps the name of the one that it was merged into. Withdrawing it withdraws all
  of its parts. The delegates' list can't name a project that an earlier row removed.
- An amount is never rounded. A dot before three digits marks thousands, so 150.000 is 150 thousand.
- A file is rejected if its `vote_type` is set to anything but `approval`, or if it has a `min_` or
  `max_` setting that the program doesn't know, since that limit would go unchecked.
- A file is rejected if a limit, a count or `vote_type` has the wrong punctuation, as in `max length;3`
  or `num_votes: 7`.
- A row can't be read if it's all in one cell that has a comma, a semicolon or a tab, as `ana,7,3` is.
- A row can't be read if it has more cells than its header, or a filled cell under an unnamed column
  between named ones. If both are true, the first is the reason given. Unnamed columns before the first
  named one, such as row numbers, are ignored.
- A row of only semicolons, quotes and spaces is skipped, unless it leaves a quote open. A row may leave
  off empty cells at its end.
- Other settings and named columns are carried into the merged file, except for a place's own `votes`,
  `score` and `selected`. A setting that the places don't all share, or whose key is taken, becomes
  `PLACE:key`. A key or a column whose name is still taken gets `local_` before it.
- A note in `META` is carried from every row, even one with no value or whose key the program uses. If
  two of a place's notes or settings get the same key, that isn't a mistake. Both are carried, with
  `local_` before one, or just once if their text is the same.
- In the merged file, text that a spreadsheet would run as a formula gets a `'` before it.
- `--out` can't be one of the inputs, and a merged file can't be used as a polling place's.
- `--out` is checked once, before any input is read. `/dev/stdout`, `/dev/stderr` and their numbered
  names are always written to. Any other link is judged by the file that it leads to.
- No option can be given twice, so all of the delegates' changes have to be in one list, and there's
  only one catalog.
