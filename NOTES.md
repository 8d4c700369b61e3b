# Notes

## Rules that must always hold
1. The funded projects never cost more than the budget, even by a cent.
2. My ballot is either counted, or listed with the reason that it was refused.
3. If I chose two projects that were later merged, the merged project gets one vote from me.
4. A withdrawn project gets no votes and no money, and my other choices still count.
5. A ballot that broke the voting limits isn't counted, and nobody is counted twice.
6. Whenever a count is made, every committed project is funded, even with no votes. The others that
   have votes then take their turns in order of votes, and none is passed over while there's money for
   it at its turn.
7. A number on my ballot means the project that my polling place listed under it, at that cost. Only
   the catalog can give that listing another name or cost, and then the merged file shows it.
8. Nothing is counted if two files name the same place, however its name is accented, or if they differ
   on the budget, a limit or a cost that the catalog doesn't settle.
9. No slip in naming `--out` ever overwrites a polling place's file, the delegates' list or the catalog.
10. A catalog never changes whether my ballot is within the voting limits.
11. A catalog's row never changes a listing whose name isn't the row's filled `name_as_sent`. This is
    about the listing that the row names. A cost that it settles is still the whole project's.
12. Committing a project never changes whether my ballot is counted, or any project's votes.
13. No line within a quoted cell is ever counted as a ballot.

## Other rules
README.md has the main rules and the known limits. These are the rest.

### Rows and cells
- Invisible characters, such as a zero-width space, a soft hyphen, a DOS end-of-file mark or a spare
  CR at a line's end, are dropped from every cell. Other control characters are kept. An accent that's
  stored apart from its letter is joined to it. A refused ballot's `as_sent` is left as it was.
- An open quote stops the run on any line of any input, even one that's otherwise blank, a heading or
  unreadable. It's reported with its file and line, ahead of any mistake in that file's rows. A quote
  within an unquoted cell, as in `tubo de 2"`, opens nothing.
- Any other row of only semicolons, quotes and spaces is skipped. A row may leave off empty cells at
  its end.
- A row can't be read if it's all in one cell that has a comma, a semicolon or a tab, as `ana,7,3` is.
- Nor can it be read if it has more cells than its header, or a filled cell under an unnamed column
  between named ones. If both are true, the first is the reason given. Unnamed columns before the first
  named one, such as row numbers, are ignored.
- A CR alone doesn't end a row. Ballots that are joined by one are refused together, as one row.
- An amount is never rounded. A dot before three digits marks thousands, so 150.000 is 150 thousand.

### A polling place's file
- Files follow Pabulib's .pb layout. One is rejected if its `vote_type` is set to anything but `approval`.
- A file is rejected if it has a `min_` or `max_` setting that the program doesn't know, or if a limit,
  a count or `vote_type` has the wrong punctuation, as in `max length;3` or `num_votes: 7`.
- A stray section is noticed at the first row among the ballots that repeats their header, in any case,
  or has only its first cell filled, with a letter but no digit and no lower-case letter. So a blank
  ballot from `ANA` stops the run, while `ana;`, `A17;` and `107` are blank ballots. A row with only the
  word meta, projects or votes is taken for a second heading, and stops the run at its line.
- A ballot is refused whole if its row can't be read, has no voter id, repeats a project, has a number
  that its place doesn't list, or chose only withdrawn projects. Any other mistake in a file stops the
  run, and nothing is saved.
- A blank ballot counts if `min_length` is 0.
- With `--citywide-ids`, a voter's first ballot goes by the places' names, so the order of the files
  never matters.
- Project numbers are compared as they're written, so 07 isn't 7.
- The number in the warning about `num_votes` includes refused ballots.

### Names
- Places' names ignore case and spacing, as projects' do. Any kind of space, such as a no-break or a
  thin one, matches a plain space.
- One place can't list the same name twice, and a project is spelled as at the first place that lists
  it. Both go by the names that the catalog leaves.
- Each group of names that differ only in accents, including the cedilla and the tilde, gets one
  `Same project?` line, whether or not they still stand. It's left out only if the delegates' list
  withdraws them all, or leaves them all in one project.

### The catalog
- It needs the columns `polling_place`, `project_id`, `name` and `cost`. Further ones are ignored, except
  for `name_as_sent`. A `polling_place` needs the same accents as that place's own file.
- The run stops at the first row with an unknown place or number, a wrong `name_as_sent`, a bad amount,
  a listing that an earlier row had, or a different cost for a project that an earlier row settled.
  Otherwise the order of the rows doesn't matter.
- A row with neither a name nor a cost changes nothing, and may have any `name_as_sent`. On other rows,
  a filled `name_as_sent` is compared without regard to case or spacing.
- A row's cost is for the project that its listing ends up in, after any renaming.
- `CATALOG` compares each listing with its project before the delegates' changes. A name that differs
  only in case or spacing still matches, so it isn't listed.
- `--listings` takes no other option, and prints no summary or warnings. Its rows are in order of names
  and then of places. Costs that disagree and names that are listed twice don't stop it.
- A catalog may keep or drop the `'` that `--listings` puts before a place, a number or a `name_as_sent`.

### The delegates' list
- A merged project keeps the name of the one that it was merged into. Withdrawing it withdraws all
  of its parts. No row can name a project that an earlier row removed.
- A withdrawal or a commitment must leave `into` and `cost` empty.
- A later row may merge another project into a committed one, which stays committed at its new cost. No
  later row may commit it again, withdraw it, or merge it into another, even one that's committed too.
- The committed projects have to fit in the budget at the costs that the whole list leaves them, so they
  may be over it partway down. If they're still over it at the end, the run stops with exit code 1, and
  gives the list's name, their cost and the budget.
- Committed projects lead `PROJECTS`, and the summary gives their result as `committed`.

### What's carried into the merged file
- A place's own columns `votes`, `score` and `selected` aren't carried.
- A setting that the places don't all share, or whose key is taken, becomes `PLACE:key`. A key or a
  column whose name is still taken gets `local_` before it. The key `committed` is taken only in a count
  that has committed projects.
- Each filled cell in a further column of `META` is a note, even on a row with no value or whose key the
  program uses. It becomes a setting with the key `KEY (COLUMN)`, as in `unit (obs);urna reaberta`, and is
  never taken for a limit or a count. If two of a place's notes or settings get the same key, both are
  carried, with `local_` before one, or just once if their text is the same.
- In the merged file and in `--listings`, text that a spreadsheet would run as a formula gets a `'`
  before it.

### The command line
- No option can be given twice, so there's only one list of changes and one catalog.
- `--out` can't be one of the inputs, and a merged file can't be used as a polling place's.
- Devices, pipes, `/dev/stdout`, `/dev/stderr` and their numbered names are always written to. Any other
  link is judged by the file that it leads to.
- A merged file is recognized by its layout. It has the sections that README.md lists, with or without
  `CATALOG`, in that order, each with its usual header and with rows as wide as that. Its `META` starts
  with the program's own nine keys, from `polling_places` to `min_length_as_cast`, and has no `subunit`.
  Its rows match `num_projects`, `num_votes` and `num_refused`, and the last one is ended. So `--out`
  refuses one that was cut short, or saved again by a spreadsheet with padding or CR LF.
