// Builds input files for the other tests.
import ./catalog
import ./city { City }
import ./place { Names, Place }

pub fn place_file(name: Str, projects: Str, votes: Str = "", settings: Str = "budget;100") -> Text {
  """
    META
    key;value
    subunit;{name}
    {settings}
    PROJECTS
    project_id;name;cost
    {projects}
    VOTES
    voter_id;vote
    {votes}
    """
}

pub fn sample_place(
  name: Str,
  projects: Str,
  votes: Str = "",
  settings: Str = "budget;100",
  names: Names = :distinct,
) -> Place {
  place.parse(place_file(name, projects, votes, settings), names)
}

pub fn city_with_catalog(places: [Place], rows: Str) -> City {
  City(places, catalog.parse("polling_place;project_id;name;cost\n{rows}", places))
}
