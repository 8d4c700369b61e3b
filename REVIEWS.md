# Reviews

## 2027-01-08, at 2528a4f
One small bug. None was found in the votes, the money or the committed projects.

### What I tried
All of it was on the built program.
- 4,000 generated elections against a count of my own, with merges, withdrawals, commitments, catalogs,
  ties, odd names, bad lists and `--citywide-ids`. All agreed. An unedited `--listings` changed no count.
- 8,000 runs on damaged copies of the example, and a place's file cut at every byte. None crashed, and
  each merged file was recognized by the next `--out`.
- Rows that look like headings or totals, quotes, a lone CR, the largest amounts, one file twice, one
  file inside another, and the program piped into itself.
- `--out` through links, `..`, a last `/` and descriptors, with Latin-1 names, and from six runs at once.
- A million ballots and a million listings from 2,000 places took 7 s and 710 MB, or 10 s with a row of
  the catalog for each listing. 40,000 merges took 3 s.

The cases below change this file, and run `ballot-merge centro.pb`. A `/` separates rows.

    META
    key;value
    subunit;Centro
    budget;100
    PROJECTS
    project_id;name;cost
    1;Creche;100
    2;Ponte;100
    VOTES
    voter_id;vote
    1;1

### Bugs
**1. A further named column in `META` is dropped without a word.**
- Input: make `META`'s header `key;value;obs`, and add the row `unit;Vila Aurora;urna reaberta`.
- Right answer: `urna reaberta` is in the merged file. NOTES.md says that "other settings and named
  columns are carried into the merged file", except for `votes`, `score` and `selected`.
- What it did: it exited with 0 and wrote `unit;Vila Aurora`. The note is in neither output. Under that
  header, `max_length;;1` vanishes too, and the ballot `1;1,2` is counted.

### Gaps for the owner to decide
These follow README.md, NOTES.md or a ticket, but could hurt. Each exits with 0. The worst are first.
1. **Text inside a ballot's cell can be counted as ballots.** A row is always one line, but a
   spreadsheet saves a cell with line breaks over several. Under `voter_id;vote;obs`, add
   `2;1;"veja:` / `901;2` / `902;2` / `fim"`. Voter 2 is refused, 901 and 902 are counted, and Ponte is
   funded instead of Creche.
2. **Annulled ballots and totals can be counted.** Add `Anulados` / `2;2` / `3;2`, and Ponte is funded.
   It's the same under `ANULADOS 2026` or `ANULADOS DA SEÇÃO Nº II`, and with a header below `Anulados`
   that differs, such as `voter_id;vote;motivo`. A last row `TOTAL;2` is a vote for Ponte.
   A true `num_votes` would stop this and gap 1, but it's optional.
3. **A second spelling escapes the delegates' list.** Centro lists `Praça`, Sul lists `Praca`, and the
   list has `withdrawn;Praça`. `Praca` is funded, with no `Same project?` line, since only one stands.
   With `Creche São-João` committed and `Creche São João` voted for, both are paid for, with no line.
4. **A misspelled limit can go unchecked.** `max-lenght;1`, `máx_length;1` and `maximum_length;1` are
   carried as settings, and `1;1,2` is counted. A place whose file has it right would stop the run.
5. **A cut within the last row changes an answer.** `1;12` cut to `1;1` votes for another project, even
   with `num_votes`. Nothing checks the length of the delegates' list: a merge's `270.000,00` cut to
   `270.00` is funded at R$ 270,00.
6. **An old catalog renames the wrong project.** If Sul sends its file again with new numbers, the row
   `Sul;1;Creche;;Crece;100.00` gives Creche the votes of Sul's new project 1, Quadra, at the same cost.
   `name_as_sent` isn't compared. `CATALOG` does show it.
7. **Ballots can be counted twice, or pooled.** One file sent as `São José` and again as `Sao Jose` is
   two places. `123.456.789-00` and `12345678900` are two voters. Two places' own `Creche` at one cost
   are one project. None gets a warning.
8. **A place's own `committed;2` looks like the delegates'.** If nothing is committed and every place has
   it, `META` has `committed;2` just after the limits, while project 2 isn't funded.
9. **`--out` is checked only at the start.** A place's file that was copied to that name while the
   program waited on a pipe was overwritten.
10. **A name can restyle the summary.** `ESC[8m`, which hides text on a terminal, is printed as it is in
    the `num_votes` line above the table. The `Same project?` line lets such codes through too.

### What's called proved
In a scratch copy, `stet prove` still passed with these four slips together. README.md now names each
job as only tested.
- Every project enters the count at a wrong cost.
- `--citywide-ids` does the opposite.
- A ballot's row that fills every column is refused as unreadable.
- A file with fewer rows than its `num_votes` is accepted.
