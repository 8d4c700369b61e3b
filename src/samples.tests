// Builds input files for the other tests.
import ./catalog
import ./city { City }
import ./place { Names, Place }

// The header row of each section of a place's file.
pub data Headers {
  meta: Text = "key;value",
  projects: Text = "project_id;name;cost",
  votes: Text = "voter_id;vote",
}

// With one row of settings, the projects start on line 7.
pub fn place_file(
  name: Str,
  projects: Str,
  votes: Str = "",
  settings: Str = "budget;100",
  headers: Headers = Headers {},
) -> Text {
  """
    META
    {headers.meta}
    subunit;{name}
    {settings}
    PROJECTS
    {headers.projects}
    {projects}
    VOTES
    {headers.votes}
    {votes}
    """
}

pub fn sample_place(
  name: Str,
  projects: Str,
  votes: Str = "",
  settings: Str = "budget;100",
  headers: Headers = Headers {},
  names: Names = :distinct,
) -> Place {
  place.parse(place_file(name, projects, votes, settings, headers), names)
}

pub fn city_with_catalog(places: [Place], rows: Str) -> City {
  City(places, catalog.parse("polling_place;project_id;name;cost\n{rows}", places))
}
