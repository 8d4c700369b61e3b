// Builds the merged file that a test expects, so that the test shows only what's its own. This
// spells out the layout for itself, and calls none of the program's code.

// Rows are one to a line. META's totals are the numbers of rows that are given here.
pub data Merged {
  places: Text = "Centro,Sul",
  budget: Text = "100.00",
  funded_cost: Text = "100.00",
  // The rows of META below its totals.
  settings: Text = "min_length_as_cast;1",
  // What's added to the headers of PROJECTS and VOTES, as in ";age".
  project_columns: Text = "",
  vote_columns: Text = "",
  projects: Text,
  changes: Text = "",
  // This is none if there's no such section.
  catalog: Text? = none,
  votes: Text,
  refused: Text = "",
}

pub fn Merged.file(self) -> Text {
  meta = """
    polling_places;{@places}
    vote_type;approval
    rule;greedy
    budget;{@budget}
    funded_cost;{@funded_cost}
    num_projects;{@projects.lines().size}
    num_votes;{@votes.lines().size}
    num_refused;{@refused.lines().size}
    {@settings}
    """
  catalog = @catalog.map(rows => {
    section("CATALOG", "polling_place;project_id;name_as_sent;cost_as_sent;counted_as", rows)
  })

  section("META", "key;value", meta)
    + section(
      "PROJECTS",
      "project_id;name;cost;votes;selected;listed_as{@project_columns}",
      @projects,
    )
    + section("CHANGES", "project_id;name;cost;action;into;listed_as", @changes)
    + (catalog else "")
    + section("VOTES", "polling_place;line;voter_id;vote{@vote_columns}", @votes)
    + section("REFUSED", "polling_place;line;voter_id;reason;as_sent", @refused)
}

fn section(heading: Str, header: Str, rows: Str) -> Text {
  "{heading}\n{header}\n{rows.lines().map(row => "{row}\n").join("")}"
}
