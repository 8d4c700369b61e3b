# ballot-merge

Combines participatory budgeting files from several polling places, carries the votes across merged
and withdrawn projects, and works out what gets funded.

    stet release -o out/ballot-merge
    out/ballot-merge example/*.pb --changes example/changes.csv --out merged.csv

That builds the program, saves a file like [example/merged.csv](example/merged.csv), and prints this
on standard error:

    Project                    Places  Votes           Cost  Result
    Asfalto da Rua das Flores  1 of 2      5  R$ 270.000,00  funded
    Creche do Morro Alto       2 of 2      3  R$ 260.000,00  too little money left
    Iluminação da Praça        2 of 2      2   R$ 45.000,50  funded
    Ponte do Córrego           1 of 2      1  R$ 184.999,50  funded

    Ballots: 7 counted, 4 refused
    Funded: R$ 500.000,00 of R$ 500.000,00, leaving R$ 0,00

Without `--out`, the merged file is printed. Add `--citywide-ids` if a `voter_id` means the same
person at every polling place, so that nobody is counted at two of them.

`--out` replaces a regular file only if it's empty or is a merged file. A merged file is recognized by
its layout. It has the sections under [The count](#the-count), with or without `CATALOG`, in that order,
each with its usual header and with rows as wide as that. Its `META` starts with the program's own nine
keys, from `polling_places` to `min_length_as_cast`, and has no `subunit`. Its rows match `num_projects`,
`num_votes` and `num_refused`, and the last one is ended. So one that was cut short, or saved again by
a spreadsheet with padding or CR LF, is refused too. Remove it, or choose another name.

The exit code is 0 if the count was made, even with refused ballots. It's 1 for a mistake in a file
or files that disagree, 2 for a bad command line, an unreadable file or an `--out` that mustn't be
replaced, and 3 if the output can't be written.

## A polling place's file
It's UTF-8, with semicolons between cells and one row on each line, like
[example/centro.pb](example/centro.pb). Each section has a heading and then a header row.

| Section | Columns |
|-|-|
| `META` | `key`, `value` |
| `PROJECTS` | `project_id`, `name`, `cost` |
| `VOTES` | `voter_id`, and `vote`, which is project numbers with commas between them |

| Key in `META` | Meaning |
|-|-|
| `subunit` | The polling place's name. Required. Two files can't name the same place, even with other accents, case or spacing. |
| `budget` | The whole city's budget. Required. |
| `min_length`, `max_length` | How many projects a ballot may choose. By default, one or more. |
| `min_sum_cost`, `max_sum_cost` | What a ballot's projects may cost together. |
| `num_projects`, `num_votes` | If given, the file must have that many rows. |

Other settings, and further named columns, are carried into the merged file. In `META`, each filled cell
under such a column becomes a setting with the key `KEY (COLUMN)`, and is never taken for a limit or a
count. So under `key;value;obs`, the row `unit;Vila Aurora;urna reaberta` also gives this:

    unit (obs);urna reaberta

A place without `num_votes` gets a line above the summary's table, so that you can check that its file
wasn't cut short. The number includes refused ballots.

    Centro has no num_votes. Ballots read: 6

Even with `num_votes`, a cut within the last row can go unnoticed.

Amounts can be written as `1234.50`, `1234,50` or `R$ 1.234,50`.

**A cell can't have a line break,** since that can't be told from a stray quote. A row that leaves a
quote open stops the run, even a ballot's, and the message gives its file and line. Close the quote, or
put the cell on one line. A quote within an unquoted cell, as in `tubo de 2"`, opens nothing. The same
goes for the catalog and the delegates' list.

**A section of a place's own, such as annulled ballots, stops the run.** It's noticed at the first row
below the header of `VOTES` that repeats that header, in any case, or has only its first cell filled,
with a letter but no digit and no lower-case letter, as in `ANULADOS`. So a blank ballot from `ANA`
stops the run too, while `ana;`, `A17;` and `107` are blank ballots. A heading such as `Anulados`, or
one that isn't in the first cell, goes unnoticed if it has no header below it, and its rows are counted.

**Projects are matched across places by name,** ignoring case and extra spaces. All the files must
agree on the budget, the limits and each project's cost, unless a catalog settles that cost. If the
summary shows a project at fewer places than you expect, look for a second spelling of it. Each group
of projects whose names differ only in accents gets a line above the summary's table, whether or not
they still stand. It's left out only if the delegates' list withdraws them all, or leaves them all in
one project.

    Same project? Praca / Praça

## The catalog
`--catalog FILE` says which listings are the same project, so that you needn't edit what a place sent.
A row is about what that place listed under that number. Further columns are ignored, except for
`name_as_sent`.

    polling_place;project_id;name;cost
    Sul;1;Praça;
    Sul;2;Creche do Sul;
    Sul;3;;60,00

- A filled `name` replaces the listing's own, and listings are then matched by name. It's these
  resulting names that must differ within each place, and that the delegates' list uses.
- A filled `cost` settles the cost of the listing's whole project, whose listings may then differ. A
  ballot is still checked against the limits at the costs that its own place listed.
- If a row has a `name` or a `cost`, a filled `name_as_sent` must be the name that its place lists under
  that number. That catches a catalog that was made before a place sent its file again. Case and spacing
  are ignored, and the `'` that `--listings` puts before a formula may be kept or not.
- The run stops at the first row with an unknown place or number, a wrong `name_as_sent`, a bad amount,
  a listing that an earlier row had, or a different cost for a project that an earlier row settled.
  Otherwise the order of the rows doesn't matter.

For a catalog to start from, `--listings` makes no count, and prints a row for each listing with its
`name_as_sent` and `cost_as_sent`, in order of names and then of places. Costs that disagree and names
listed twice don't stop it. It takes no other option.

    out/ballot-merge example/*.pb --listings > catalog.csv

## The delegates' list
It names projects, and is applied from top to bottom.

    action;project;into;cost
    merged;Drenagem da Rua das Flores;Asfalto da Rua das Flores;270.000,00
    withdrawn;Quadra Coberta

`cost` is what the two cost together. If it's empty, their costs are added.

A project that has to be built however the vote goes can be committed, with `into` and `cost` empty:

    committed;Creche do Morro Alto

A later row may merge another project into it, and it stays committed at its new cost. No later row may
commit it again, withdraw it or merge it into another. **If the committed projects cost more than the
budget** once the whole list is applied, no count is made, and the exit code is 1.

## The count
Each ballot is checked against the limits as it was cast, and then its votes are carried across the
changes. Committed projects are paid for first, whatever their votes, and the summary gives their result
as `committed`. The others are funded in order of votes, and one that doesn't fit in what's left is
passed over. A tie goes to the cheaper project, and then by name. [NOTES.md](NOTES.md) has the finer rules.

| Section of the merged file | What it lists |
|-|-|
| `META` | The settings and totals. If any projects are committed, `committed` has their numbers. |
| `PROJECTS` | The projects that stand, with citywide numbers, from first to last, so the committed ones lead. `selected` is 1 if funded. |
| `CHANGES` | The other projects, and where their votes went. |
| `CATALOG` | Only with `--catalog`: each listing whose own name or cost isn't its project's, before the delegates' changes. `counted_as` is that project's number. |
| `VOTES` | Each counted ballot, in citywide numbers, with the place and line that it came from. |
| `REFUSED` | Each other ballot, with the reason and its row as it was sent. |

In a spreadsheet, import the `vote` column as text, or `2,10` may become a number.

## What's proved, and what's tested
These rules are proved for any input, one stage at a time. The proofs don't rule out a crash, and they
rely on some jobs that are only tested, which are listed at the end. A listing is a project as one
polling place lists it.

**Reading**
- A place's file is refused if any of its lines is found to leave a quote open.
- No row of a place's file is lost. Each one that isn't blank is a heading or is in a section.
- In a row that's read, each filled cell is under a named column, or comes before the first of them.
- Each row of `PROJECTS` becomes one project, with that row's number, name and cost.
- Each row of `VOTES` becomes one ballot, with that row's line, voter and project numbers, or else
  marked as unreadable, as having no voter, or as having a number that its place doesn't list.
- A ballot's row that's recognized as starting another section stops the run. An unreadable one
  with no open quote doesn't hold up the rest.
- A row of the delegates' list merges, withdraws or commits only the project that it names, with any
  that were merged into that. A merged project costs what the row says, or else the sum of the two.
- A committed project stays committed. No later row can commit it again, withdraw it or merge it into
  another.
- The list is refused if its committed projects cost more than the budget.
- A row of the catalog renames only its own listing, and settles the cost of only that listing's
  project. No row changes a cost that's settled.
- A row of the catalog changes nothing if its `name_as_sent` is filled and isn't its listing's name.

**Combining**
- The files are refused if two name the same place, or differ on the budget, a limit or a cost that
  isn't settled. With a catalog, they're also refused if a place ends up with one name twice. Otherwise
  they're combined.
- There's one citywide project for each name, after the catalog's renaming. Places and projects are in
  alphabetical order.
- Each ballot reaches the count once, in order of place and row, with its own voter. Each of its
  choices becomes the citywide project with the name and cost that its place listed, or that the
  catalog gave instead.
- A catalog never changes whether a ballot is within the limits. That goes by its own place's numbers
  and costs.
- Each listing whose project has another name or cost is kept for `CATALOG`, with that project. Without
  a catalog, there's no such listing.

**Counting**
- The funded projects never cost more than the budget.
- Committed projects are taken first, and then the others, each group in order of votes. A project is
  funded if it's committed or has a vote, and fits in what's left. No other is. What remains at the end
  couldn't pay for any unfunded project that has votes.
- Committing a project changes neither which ballots are counted nor any project's votes.
- A voter's first ballot within the limits gives exactly one vote to each standing project that it
  chose, or chose any part of. No other ballot gives any.
- A project that was withdrawn, or merged into another, gets no votes and no money of its own.
- Every ballot is either counted or refused for a reason that's true of it. One whose projects were
  all withdrawn is refused.
- No `voter_id` is counted twice at one place, or with `--citywide-ids`, in the whole city.

**Writing**
- Every count that's written is within the city's budget, ranks only projects that stand, and funds
  every committed project, even one with no votes.
- Each ballot gets one row, among the counted or the refused, with its own place, line, voter and
  verdict. A refused one also has its row as it was sent.
- Each standing project gets one row, with its own number, name, cost, votes and result.
- Each listing that was kept for `CATALOG` gets one row, with its place, number, name and cost as sent,
  and its project's number.
- Each input is checked not to be `--out` before it's read. Nothing is saved once a file has been
  found to be unreadable or to have a mistake.
- Nothing is saved until `--out` has been checked. An existing file passes only if it's empty or is
  recognized as a merged file. Devices, pipes and names such as `/dev/stdout` are exempt. The program
  has no other way to read or save a file.

**Where the proofs stop.** These are only tested:
- Recognizing an open quote, a heading or a repeated header, splitting a row into cells, finding a
  column, and reading amounts and `META`.
- That a well-formed file, list or ballot's row is accepted. The proofs would allow a good ballot to be
  refused as unreadable.
- That a file is refused if it doesn't match its `num_votes` or `num_projects`.
- Telling a merged file from any other, and that `--out` accepts what it should.
- Which spellings are the same project, place or `voter_id`, and which letter an accented one sorts with.
- That every row of the delegates' list and of the catalog is applied.
- That the command passes on `--citywide-ids`, and hands each stage's result to the next. That includes
  the projects' costs: the budget rules are proved for the costs that the count is given, and it's only
  tested that those come from the files.
- Finding the listing that a catalog's row is about, refusing a second row for it, and that the rows'
  order doesn't matter.
- That a wrong `name_as_sent` stops the run, and a right one doesn't.
- That `CATALOG` has only the listings that were changed, and the order of its rows.
- All that `--listings` prints.
- Which reason a ballot gets when several are true, and the words for each.
- Putting the rows under their headings as text, the `vote` and `listed_as` cells, the merged file's
  `META` and `CHANGES`, carried settings and columns, escaping formulas, and the summary with
  its lines about `num_votes` and accents.

The tests compare every cell of the merged file and of `--listings` with a separate, plain count of
generated elections, each with and without a catalog that puts wrong names and costs right.
Those have one to four places, in any order, with different projects, numbers and spellings, amounts
from cents to millions, all four limits, damaged rows, and commitments within the budget and beyond it.
Invisible characters and empty cells are scattered through them too, and mustn't change the count.
Cells with line breaks, accents in places' names and notes in further columns have generated tests of
their own. Other carried settings, formulas and mistyped rows have examples. The tests also check
that a crash leaves either the old merged file or the new one. They count 20,000 polling places, and
half a million ballots, which takes about a second and 300 MB, or two seconds and 360 MB with a catalog
of 100,000 rows.

**Checked at run time.** A stage checks that what it's handed fits together, such as that each choice
is a listed project and that there's a verdict for each ballot. If a bug broke that, the run would
stop with nothing saved.
