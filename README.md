# ballot-merge

Combines participatory budgeting files from several polling places, carries the votes across merged
and withdrawn projects, and works out what gets funded.
