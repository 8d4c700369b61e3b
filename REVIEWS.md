# Reviews

## 2027-01-08, at 2528a4f
One small bug. None was found in the votes, the money or the committed projects.

### What I tried
All of it was on the built program.
- 4,000 generated elections against a count of my own, with merges, withdrawals, commitments, catalogs,
  ties, odd names, bad lists and `--citywide-ids`. All agreed. An unedited `--listings` changed no count.
- 8,000 runs on damaged copies of the example, and a place's file cut at every byte. None crashed, and
  each merged file was recognized by the next `--out`.
- Rows that look like headings or totals, quotes, a lone CR, the largest amounts, one file twice, one
  file inside another, and the program piped into itself.
- `--out` through links, `..`, a last `/` and descriptors, with Latin-1 names, and from six runs at once.
- A million ballots and a million listings from 2,000 places took 7 s and 710 MB, or 10 s with a row of
  the catalog for each listing. 40,000 merges took 3 s.

The cases below change this file, and run `ballot-merge centro.pb`. A `/` separates rows.

    META
    key;value
    subunit;Centro
    budget;100
    PROJECTS
    project_id;name;cost
    1;Creche;100
    2;Ponte;100
    VOTES
    voter_id;vote
    1;1

### Bugs
**1. A further named column in `META` is dropped without a word.**
- Input: make `META`'s header `key;value;obs`, and add the row `unit;Vila Aurora;urna reaberta`.
- Right answer: `urna reaberta` is in the merged file. NOTES.md says that "other settings and named
  columns are carried into the merged file", except for `votes`, `score` and `selected`.
- What it did: it exited with 0 and wrote `unit;Vila Aurora`. The note is in neither output. Under that
  header, `max_length;;1` vanishes too, and the ballot `1;1,2` is counted.

### Gaps for the owner to decide
These follow README.md, NOTES.md or a ticket, but could hurt. Each exits with 0. The worst are first.
1. **Text inside a ballot's cell can be counted as ballots.** A row is always one line, but a
   spreadsheet saves a cell with line breaks over several. Under `voter_id;vote;obs`, add
   `2;1;"veja:` / `901;2` / `902;2` / `fim"`. Voter 2 is refused, 901 and 902 are counted, and Ponte is
   funded instead of Creche.
2. **Annulled ballots and totals can be counted.** Add `Anulados` / `2;2` / `3;2`, and Ponte is funded.
   It's the same under `ANULADOS 2026` or `ANULADOS DA SEÇÃO Nº II`, and with a header below `Anulados`
   that differs, such as `voter_id;vote;motivo`. A last row `TOTAL;2` is a vote for Ponte.
   A true `num_votes` would stop this and gap 1, but it's optional.
3. **A second spelling escapes the delegates' list.** Centro lists `Praça`, Sul lists `Praca`, and the
   list has `withdrawn;Praça`. `Praca` is funded, with no `Same project?` line, since only one stands.
   With `Creche São-João` committed and `Creche São João` voted for, both are paid for, with no line.
4. **A misspelled limit can go unchecked.** `max-lenght;1`, `máx_length;1` and `maximum_length;1` are
   carried as settings, and `1;1,2` is counted. A place whose file has it right would stop the run.
5. **A cut within the last row changes an answer.** `1;12` cut to `1;1` votes for another project, even
   with `num_votes`. Nothing checks the length of the delegates' list: a merge's `270.000,00` cut to
   `270.00` is funded at R$ 270,00.
6. **An old catalog renames the wrong project.** If Sul sends its file again with new numbers, the row
   `Sul;1;Creche;;Crece;100.00` gives Creche the votes of Sul's new project 1, Quadra, at the same cost.
   `name_as_sent` isn't compared. `CATALOG` does show it.
7. **Ballots can be counted twice, or pooled.** One file sent as `São José` and again as `Sao Jose` is
   two places. `123.456.789-00` and `12345678900` are two voters. Two places' own `Creche` at one cost
   are one project. None gets a warning.
8. **A place's own `committed;2` looks like the delegates'.** If nothing is committed and every place has
   it, `META` has `committed;2` just after the limits, while project 2 isn't funded.
9. **`--out` is checked only at the start.** A place's file that was copied to that name while the
   program waited on a pipe was overwritten.
10. **A name can restyle the summary.** `ESC[8m`, which hides text on a terminal, is printed as it is in
    the `num_votes` line above the table. The `Same project?` line lets such codes through too.

### What's called proved
In a scratch copy, `stet prove` still passed with these four slips together. README.md now names each
job as only tested.
- Every project enters the count at a wrong cost.
- `--citywide-ids` does the opposite.
- A ballot's row that fills every column is refused as unreadable.
- A file with fewer rows than its `num_votes` is accepted.

## 2027-01-08, second review, at 9e11d2c
Two small bugs. None was found in the votes or the money. The code is as it was in the review above,
so that review's bug and gaps still stand. What's called proved wasn't checked again.

### What I tried
All of it was on the built program, in places that the review above doesn't mention.
- 4,000 generated cities with carried settings and columns, clashing column names, row numbers, shuffled
  sections and columns, and cells full of quotes, separators and formula signs. Another CSV reader found
  every value in its right row and column. Each city's `--listings`, with the costs filled in, worked as
  a catalog.
- Accented keys and headers, empty settings, remarks in `META`, stray quotes, a list and a catalog with
  only CRs, UTF-16, and ids and votes as a spreadsheet may mangle them.
- Closed and full standard streams, a limit on file size, a named pipe, a private or hard-linked `--out`,
  the longest file name, and mistyped options. A failed save left the old merged file whole.
- README.md's first two commands in a fresh clone, which gave example/merged.csv exactly.
- Odd sizes, on the release build: 2,000 columns, 16,384 empty ones, ballots of 5,000 choices, rows with
  300,000 quotes or accents, and half a million quoted ballots. None took over 2 s. The worst was 2,000
  places that each have a column of their own: 1.6 MB of files gave a 400 MB merged file, in 3 s.

The cases below change the same `centro.pb` as above. Sul is a copy of it with `subunit;Sul`.

### Bugs
**1. An empty setting stops the count if its key starts like `num_votes`.**
- Input: add `num_votes;1` and `num_votes_online;` to `META`, as a place with no online votes might.
- Right answer: the count is made, and Creche is funded. It's another setting, and not `num_votes` with
  the wrong punctuation. `num_votes_online;0` is carried, and an empty `max_length;` is accepted.
- What it did: it exited with 1 and said `line 6: write this setting as num_votes;VALUE`. Doing so gives
  `num_votes is set twice`. `vote_type_notes;` stops the run too.

**2. A carried name with accented capitals is garbled, and its column is split in two.**
- Input: Centro has `REGIÃO;Norte` in `META`, and `voter_id;vote;SEÇÃO` / `1;1;12`. Sul has `Região;Norte`,
  and `voter_id;vote;Seção` / `1;1;13`.
- Right answer: one setting `região;Norte`, and one column `seção` with 12 and 13. The same files without
  the accents give one `regiao` and one `secao`, and no owner would want the spelling `seÇÃo`.
- What it did: it exited with 0, and wrote `Centro:regiÃo;Norte`, `Sul:região;Norte`, and two half-empty
  columns, `seÇÃo` and `seção`. Centro alone gives `seÇÃo` too.

### Gaps for the owner to decide
No written rule is plainly broken, but these could hurt. Each exits with 0. The worst are first.
1. **A file from another year or city is counted,** if its budget, limits and costs agree. Centro has
   `instance;2027` and `unit;Vila Aurora`. Sul has `instance;2026`, `unit;Outra` and `1;2` / `2;2`. Ponte
   is funded. The merged `META` shows the difference, but the summary doesn't.
2. **A place can lose most or all of its ballots, and the summary doesn't name it.** Sul lists `01` and
   `02`, but its ballots are `1;2` / `2;2`. Both are refused, and Creche is funded. Or a spreadsheet saves
   three voters' 12-digit ids as `1,23457E+11`, and two are refused because they "had already voted".
   `REFUSED` lists them, but the summary has only the city's total.
3. **A name that's copied from `--listings` can split a project's votes.** Centro lists `+Saúde` and Sul
   lists `+Saude`, with two votes each, and Ponte has three. `--listings` prints `'+Saúde`. Copy that into
   Sul's `name`, and `'+Saúde` becomes a project of its own, with no `Same project?` line. Ponte is funded
   instead of `+Saúde`. A catalog may keep the `'` before a place or a number, but not before a name.
4. **A row of `META` with no value vanishes.** The remark `Urna violada às 15h` is in neither output. Nor is
   `max_choices: 1`, and `1;1,2` is counted, though `max_choices;1` stops the run. In a `META` with row
   numbers, a row `max_length;1` that's added without one vanishes too, and the limit goes unchecked.
5. **Ballots below `META` become settings.** Move `META` to the end, and append the late ballots `2;2` /
   `3;2`. They're neither counted nor refused, but are written in the merged `META`, and Creche is funded.
6. **Zero bytes can be counted as a ballot.** With `min_length;0` and `num_votes;2`, a second ballot that
   a damaged disk has turned into zero bytes is counted as blank, so `num_votes` still matches.
