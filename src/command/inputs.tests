// Writes a command's input files to the simulated machine.
import server/scenarios { write_file }
import ../samples { Headers, place_file }

pub const two_projects = "1;Creche;100\n2;Ponte;100"

// What one polling place sends. Rows are one to a line.
pub data Sent {
  projects: Text = two_projects,
  votes: Text = "1;1",
  settings: Text = "budget;100",
  headers: Headers = Headers {},
}

pub fn write_place(path: Str, name: Str, sent: Sent = Sent {}) {
  write_file(path, place_file(name, sent.projects, sent.votes, sent.settings, sent.headers))
}

// Writes centro.pb and sul.pb.
pub fn write_places(centro: Sent, sul: Sent) {
  write_place("centro.pb", "Centro", centro)
  write_place("sul.pb", "Sul", sul)
}

// Writes the delegates' list to list.csv.
pub fn write_list(rows: Str) { write_file("list.csv", "action;project;into;cost\n{rows}\n") }

pub const catalog_header = "polling_place;project_id;name;cost"
pub const listings_header = "{catalog_header};name_as_sent;cost_as_sent"

// Writes catalog.csv.
pub fn write_catalog(rows: Str, header: Str = catalog_header) {
  write_file("catalog.csv", "{header}\n{rows}")
}
