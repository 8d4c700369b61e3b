// Builds input files, places and counts for the other tests.
import ./catalog
import ./city { City }
import ./election { Outcome }
import ./entries { VoterIds }
import ./place { Names, Place }
import ./slate { Slate }

// The header row of each section of a place's file.
pub data Headers {
  meta: Text = "key;value",
  projects: Text = "project_id;name;cost",
  votes: Text = "voter_id;vote",
}

// With one row of settings, the projects start on line 7.
pub fn place_file(
  name: Str,
  projects: Str,
  votes: Str = "",
  settings: Str = "budget;100",
  headers: Headers = Headers {},
) -> Text {
  """
    META
    {headers.meta}
    subunit;{name}
    {settings}
    PROJECTS
    {headers.projects}
    {projects}
    VOTES
    {headers.votes}
    {votes}
    """
}

pub fn sample_place(
  name: Str,
  projects: Str,
  votes: Str = "",
  settings: Str = "budget;100",
  headers: Headers = Headers {},
  names: Names = :distinct,
) -> Place {
  place.parse(place_file(name, projects, votes, settings, headers), names)
}

pub fn city_with_catalog(places: [Place], rows: Str) -> City {
  City(places, catalog.parse("polling_place;project_id;name;cost\n{rows}", places))
}

// The city's projects before any change by the delegates.
pub fn slate_of(city: City) -> Slate { Slate(city.listed_costs()) }

// Without a slate, the delegates have changed nothing.
pub fn outcome_of(city: City, slate: Slate? = none, voter_ids: VoterIds = :local) -> Outcome {
  city.election(slate else slate_of(city), voter_ids).count()
}
