# ballot-merge

In participatory budgeting, a city's residents vote on which public works to pay for. Each polling
place sends a file of ballots that uses its own project numbers, and the delegates send a list of the
projects that they've merged, withdrawn or committed to. `ballot-merge` combines these into one file.
It checks each ballot against the voting limits, carries the votes across the delegates' changes, and
funds projects in order of votes while the money lasts.

## Making a count
Run these commands from the top of this project. The first builds the program, and the second counts
the two polling places in [example/](example).

    stet release -o out/ballot-merge
    out/ballot-merge example/*.pb --changes example/changes.csv --out merged.csv

The count saves a file that's the same as [example/merged.csv](example/merged.csv), and prints this
summary on standard error:

    Project                    Places  Votes           Cost  Result
    Asfalto da Rua das Flores  1 of 2      5  R$ 270.000,00  funded
    Creche do Morro Alto       2 of 2      3  R$ 260.000,00  too little money left
    Iluminação da Praça        2 of 2      2   R$ 45.000,50  funded
    Ponte do Córrego           1 of 2      1  R$ 184.999,50  funded

    Ballots: 7 counted, 4 refused
    Funded: R$ 500.000,00 of R$ 500.000,00, leaving R$ 0,00

Without `--out`, the merged file is printed. `--out` won't replace a file unless it's empty or is an
earlier merged file. Add `--citywide-ids` if a `voter_id` means the same person at every polling place,
so that nobody is counted at two of them.

The exit code is 0 if the count was made, even with refused ballots. It's 1 for a mistake in a file
or files that disagree, 2 for a bad command line, an unreadable file or an `--out` that mustn't be
replaced, and 3 if the output can't be written.

### What a polling place sends
The file is UTF-8, with semicolons between cells and one row on each line. It has three sections, and
each has a heading and then a header row. A `vote` lists the place's own project numbers.

    META
    key;value
    subunit;Centro
    budget;500000.00
    num_votes;2
    PROJECTS
    project_id;name;cost
    1;Creche do Morro Alto;260000.00
    2;Quadra Coberta;150000.00
    VOTES
    voter_id;vote
    101;1,2
    102;2

| Key in `META` | Meaning |
|-|-|
| `subunit` | This is the polling place's name, and is required. |
| `budget` | This is the whole city's budget, and is required. |
| `min_length`, `max_length` | These limit how many projects a ballot may choose. By default it's one or more. |
| `min_sum_cost`, `max_sum_cost` | These limit what a ballot's projects may cost together. |
| `num_projects`, `num_votes` | If one is given, its section must have that many rows. |

Amounts can be written as `1234.50`, `1234,50` or `R$ 1.234,50`. Other settings, and further named
columns, are carried into the merged file. A row that leaves a quote open stops the run, so a cell can't
have a line break. A section of the place's own, such as `ANULADOS`, stops the run too.

Projects are matched across places by name, ignoring case and extra spaces, but not accents. All the
files must agree on the budget, the limits and each project's cost. If they spell or price a project
differently, put that right with [a catalog](#correcting-names-and-costs).

### What the delegates send
Their list names projects, and is applied from top to bottom.

    action;project;into;cost
    merged;Drenagem da Rua das Flores;Asfalto da Rua das Flores;270.000,00
    withdrawn;Quadra Coberta
    committed;Ponte do Córrego

A merge's `cost` is what the two projects cost together, and if it's empty their costs are added. A
committed project has to be built however the vote goes. If the committed projects cost more than the
budget, no count is made.

### What comes out
Each ballot is checked against the limits as it was cast, at the costs that its own place listed. Its
votes are then carried across the delegates' changes. The committed projects are paid for first. The
others that have votes are funded in order of votes, and one that doesn't fit in what's left is passed
over. A tie goes to the cheaper project, and then to the name that sorts first.

| Section of the merged file | What it lists |
|-|-|
| `META` | It has the settings and totals, and under `committed`, the numbers of any committed projects. |
| `PROJECTS` | It ranks the projects that stand, with citywide numbers. `selected` is 1 if a project is funded. |
| `CHANGES` | It has the other projects, and says where their votes went. |
| `CATALOG` | With `--catalog`, it has each listing that's counted under another name or cost, and its project's number. |
| `VOTES` | It has each counted ballot, in citywide numbers, with the place and line that it came from. |
| `REFUSED` | It has each other ballot, with the reason and its row as it was sent. |

Two kinds of warning can come above the summary's table. The first asks you to check that a file wasn't
cut short, and the second names projects that differ only in accents. A project that's at fewer places
than you expect may have a second spelling too.

    Centro has no num_votes. Ballots read: 6
    Same project? Praca / Praça

## Correcting names and costs
A listing is a project as one polling place lists it. A catalog corrects listings, so that you needn't
edit what a place sent. `--listings` prints one to start from, with a row for each listing. Fill in
`name` or `cost` where it's needed, and pass the file to `--catalog`.

    out/ballot-merge example/*.pb --listings > catalog.csv
    out/ballot-merge example/*.pb --catalog catalog.csv --changes example/changes.csv --out merged.csv

A filled `name` replaces that listing's own, both for matching and in the delegates' list. A filled `cost`
settles the cost of the listing's whole project, so its places no longer have to agree on it.

    polling_place;project_id;name;cost;name_as_sent;cost_as_sent
    Sul;1;Praça;;Praca;40.00
    Sul;3;;60,00;Ponte;65.00

[NOTES.md](NOTES.md) has the finer rules for all of these files.

## Known limits
- An empty setting whose key starts like a limit, a count or `vote_type`, such as `num_votes_online;`,
  stops the run. Remove its row.
- A carried name with accented capitals is garbled, so `SEÇÃO` becomes `seÇÃo`, and is kept apart from
  `Seção`.
- A row of `META` with no value and no note is skipped. A misspelled limit such as `maximum_length` is
  carried unchecked. If `META` comes last, ballots that are added below it become settings.
- Without `num_votes`, a footer such as `TOTAL;2` is counted as a ballot. So are the rows below a heading
  such as `Anulados`, which isn't in capitals, unless they repeat the header.
- A row of zero bytes is a blank ballot. A cut within a file's last row can go unnoticed, even with
  `num_votes`, and so can a cut in the delegates' list.
- Another year's or city's file is counted if its budget, limits and costs agree.
- The summary doesn't name a place whose ballots were all refused.
- Names that differ in a dash or an apostrophe, even a `'` that was copied from `--listings`, are two
  projects, with no warning. Two neighborhoods' own "Creche" at the same cost are one project, unless a
  catalog renames one.
- Voter ids are compared as they're written, so a CPF with and without its dots is two voters.
- `--out` is checked only at the start, and terminal codes in a name reach the summary's warnings.
- A spreadsheet may read a vote such as `2,10` as a number, so import the `vote` column as text.

## What's proved, and what's only tested
These rules are proved for any input, one stage at a time. The proofs don't rule out a crash.

- **Reading.** Each row of a place's `PROJECTS` becomes one listing, and each row of its `VOTES` becomes
  one ballot. The file is refused if it's found to have an open quote or a stray section. A row of the
  delegates' list changes only the projects that it names, with any that were merged into them. A row of
  the catalog renames only its own listing, and settles the cost of only that listing's project.
- **Combining.** The files are refused if two name the same place, or differ on the budget, a limit or a
  cost that isn't settled. Each number on a ballot becomes the project that its place listed under it,
  with any name or cost that the catalog gave. Each such correction is kept for `CATALOG`, and none
  changes whether a ballot is within the limits.
- **Counting.** Every ballot is counted, or is refused for a reason that's true of it. Only a voter's
  first ballot within the limits counts. It gives exactly one vote to each standing project that it
  chose, or chose any part of. Committing a project changes no vote.
- **Funding.** The funded projects never cost more than the budget. Every committed project is funded,
  and each other one that has votes is funded if it fits at its turn. A project that was withdrawn, or
  merged into another, gets no money of its own.
- **Writing.** Each ballot and each standing project gets one row, with its own result. Nothing is saved
  after a mistake has been found in a file, or over an input. An existing file is replaced only if it was
  empty or was recognized as a merged file, though devices, pipes and the standard streams are exempt.

The proofs rely on these jobs, which are only tested:

- The program splits rows into cells, reads amounts and `META`, checks `num_votes` and `num_projects`,
  and recognizes quotes, headings and merged files. The proofs would also let it refuse a good file or row.
- It decides which spellings are the same project, place or voter, and how accented names sort.
- It applies every row of the delegates' list and of the catalog, finds the listing that a catalog's row
  is about, and stops at a wrong `name_as_sent` or a second row for one listing.
- It passes `--citywide-ids` and each stage's result, including the projects' costs, on to the next stage.
- It chooses and words each refusal's reason, and writes the rest of the output. That includes the text
  of each section, `META`, `CHANGES`, the `vote` and `listed_as` cells, leaving unchanged listings out of
  `CATALOG`, carried cells, escaped formulas, the summary and `--listings`.

As it runs, each stage checks that what it's handed fits together, and stops with nothing saved if not.

The tests compare every cell of the merged file and of `--listings` with a separate, plain count of
generated elections. They check that a crash leaves either the old merged file or the new one. They also
count half a million ballots, which takes about a second and 300 MB. To run the proofs and the tests, use
`stet prove --thorough` and `stet test --thorough --scripts`.
