// Says how a merged file is laid out, and recognizes one by that.
import csv

// These are in the order of the file. Carried columns go after a header's own.
pub table Section | heading: Str | header: Str {
  meta            | "META"       | "key;value"
  projects        | "PROJECTS"   | "project_id;name;cost;votes;selected;listed_as"
  changes         | "CHANGES"    | "project_id;name;cost;action;into;listed_as"
  catalog         | "CATALOG"    | "polling_place;project_id;name_as_sent;cost_as_sent;counted_as"
  votes           | "VOTES"      | "polling_place;line;voter_id;vote"
  refused         | "REFUSED"    | "polling_place;line;voter_id;reason;as_sent"
}

pub fn Section.columns(self) -> List<Text> { @header.split(';').map(column => Text(column)) }

pub fn sections(has_catalog: Bool) -> List<Section> {
  Section.all.filter(section => has_catalog or section is not :catalog)
}

// META always starts with these keys, in this order.
pub type FirstKey =
  | polling_places
  | vote_type
  | rule
  | budget
  | funded_cost
  | num_projects
  | num_votes
  | num_refused
  | min_length_as_cast

// Every merged file starts with this, which rules out most others without reading them whole.
pub const opening = "{Section.meta.heading}\n{Section.meta.header}\n"

// Whether the file has this layout, with as many rows as its totals say.
pub fn is_merged(file: [u8]) -> Bool {
  text = file.utf8() else return false
  if not (text.starts_with(opening) and text.ends_with("\n")) { return false }

  outline = (read_outline(text) catch _ { none }) else return false
  outline.has_sections_in_order()
    and outline.has_own_settings()
    and outline.has_total(:num_projects, :projects)
    and outline.has_total(:num_votes, :votes)
    and outline.has_total(:num_refused, :refused)
}

// The sections that were found in a file, and the rows of its META.
data Outline { blocks: List<Block> = [], settings: Map<Text, Text> = Map() }

data Block { section: Section, width: Size, row_count: Size = 0 }

// Returns none if a row is neither a section's start nor as wide as the header above it.
fn read_outline(text: Str) -> Outline? {
  var reader = csv.reader_with_blank_lines(text, ';'), outline = Outline {}
  while reader.next() {
    if reader.row.size == 1 {
      outline.blocks.push(try start_block(edit reader))
      continue
    }

    edit block = outline.blocks.last() else return none
    if reader.row.size != block.width { return none }
    block.row_count += 1
    if block.section is :meta { outline.settings[reader.row[0]] = reader.row[1] }
  }

  outline
}

// Takes the reader's row as a heading, and reads the header below it.
fn start_block(edit reader: csv.Reader) -> Block? {
  section = try Section.all.first_where(known => known.heading == reader.row[0])
  columns = section.columns()
  if not reader.next() or reader.row.first_items(columns.size) != columns { return none }
  Block { section, width: reader.row.size }
}

fn Outline.has_sections_in_order(self) -> Bool {
  found = @blocks.map(block => block.section)
  found == sections(has_catalog: found.has(:catalog))
}

// A subunit is the mark of a polling place's file.
fn Outline.has_own_settings(self) -> Bool {
  first_keys = FirstKey.all.map(key => Text(key.name))
  @settings.keys().first_items(first_keys.size) == first_keys
    and not @settings.any((key, _) => key.equals_no_case_ascii("subunit"))
}

fn Outline.has_total(self, key: FirstKey, section: Section) -> Bool {
  @blocks.first_where(block => block.section == section) is some(found)
    and @settings.get(key.name) == "{found.row_count}"
}
