// ballot-merge FILE... [--catalog FILE] [--changes LIST] [--out FILE] [--citywide-ids]
// ballot-merge FILE... --listings
//
// Only this module touches files. The others take bytes and values.
import cli
import io
import system
import ./agreement { Conflict }
import ./catalog { Catalog }
import ./changes
import ./city { City }
import ./entries { VoterIds }
import ./funding
import ./layout
import ./merged_file
import ./place { Names, Place }
import ./sheet { Mistake }
import ./slate { Slate }
import ./starter_catalog
import ./summary

// Combines the polling places' files, and works out which projects are funded.
data Options {
  files: Files,        // one from each polling place
  catalog: cli.File?,  // says which listings are the same project, and settles costs
  changes: cli.File?,  // the delegates' list of merged, withdrawn and committed projects
  out: cli.File?,      // save the merged file here, instead of printing it
  citywide_ids: Bool,  // the same voter_id at two polling places is the same voter
  listings: Bool,      // print a catalog to start from, instead of counting
}
  where not listings or (catalog is none and changes is none and out is none and not citywide_ids),
    "--listings can't be used with any other option"

type Files = List<cli.File> where it.size > 0, "name at least one polling place's file"

Options is cli.Cli {
  files as "FILE", catalog as "--catalog FILE", changes as "--changes LIST", out as "-o --out FILE"
}

table Trouble  | exit_code: u8 {
  bad_input    | 1
  cannot_start | 2
  cannot_write | 3
}

data Failure { trouble: Trouble, message: Text }

// The claims on `run` cover all that the program reads and saves.
claim never uses files except [run]

fn main() -> u8 {
  options = cli.read<Options>("ballot-merge", reject_repeats: true) catch e { return cli.report(e) }
  run(options) catch failure {
    return io.report(
      failure.trouble.exit_code,
      "ballot-merge: {system.unquoted_line(failure.message)}",
    )
  }

  0
}

fn run(options: Options) {
  claim never uses files except [
    may_write_to,
    io.is_same_file,
    io.reader,
    io.Reader.read_all,
    io.save_or_print,
  ]

  // The only file that's saved is one that was found safe to write to.
  claim before io.save_or_print(target, _) {
    if target is some(path) {
      any may_write_to(out) returned true { identical(out.path(), path) }
    }
  }

  // Each input is checked not to be the output.
  claim before io.reader(input) {
    if options.out is some(out) {
      any io.is_same_file(first, second) returned false {
        identical(first, input) and identical(second, out.path())
      }
    }
  }

  // Nothing is saved after a file has been found unreadable or mistaken.
  claim before io.save_or_print(_, _) {
    read_input never failed
      and place.parse never failed
      and catalog.parse never failed
      and changes.apply never failed
  }

  // What's written is within the city's budget, and has only standing projects, at their costs.
  claim before merged_file.render(whole, changed, count) {
    funding.cents_spent(count.awards) <= whole.budget.units and every award in count.awards {
      changed.is_standing(award.candidate.project)
        and changed.costs.get(award.candidate.project) == award.candidate.cost
    }
  }

  // Whenever a count is written, every committed project is funded.
  claim before merged_file.render(_, changed, count) { count.funds_all_committed(changed) }

  if options.listings { return print_listings(options.files) }
  if options.out is some(out) { check_out(out, options) }

  names: Names = if options.catalog is none { :distinct } else { :may_repeat }
  places = options.files.map(file => read_place(file, options.out, names))
  given = options.catalog.map(file => read_catalog(file, options.out, places))
  city = City(places, given) catch Conflict(conflict) {
    fail Failure { trouble: :bad_input, message: conflict.message }
  }

  var slate = Slate(city.listed_costs())
  if options.changes is some(file) {
    contents = read_input(file, options.out)
    changes.apply(contents, city, edit slate) catch mistake { fail mistake_in(file, mistake) }
  }

  voter_ids: VoterIds = if options.citywide_ids { :citywide } else { :local }
  outcome = city.election(slate, voter_ids).count()
  merged = merged_file.render(city, slate, outcome)
  io.save_or_print(options.out?.path(), add => add(merged)) catch e {
    fail Failure { trouble: :cannot_write, message: "can't write the merged file: {e.unquoted()}" }
  }

  io.print_error(summary.render(city, slate, outcome))
}

fn print_listings(files: Files) {
  places = files.map(file => read_place(file, none, :may_repeat))
  rows = starter_catalog.render(places) catch Conflict(conflict) {
    fail Failure { trouble: :bad_input, message: conflict.message }
  }

  io.write_stdout(rows) catch e {
    fail Failure { trouble: :cannot_write, message: "can't write the listings: {e.unquoted()}" }
  }
}

fn read_place(file: cli.File, out: cli.File?, names: Names) -> Place {
  contents = read_input(file, out)
  place.parse(contents, names) catch mistake { fail mistake_in(file, mistake) }
}

fn read_catalog(file: cli.File, out: cli.File?, places: [Place]) -> Catalog {
  contents = read_input(file, out)
  catalog.parse(contents, places) catch mistake { fail mistake_in(file, mistake) }
}

fn read_input(file: cli.File, out: cli.File?) -> List<u8> {
  {
    if out is some(target) { check_not_same(file, target) }
    io.reader(file.path()).read_all()
  } catch io.Error(e) {
    fail Failure { trouble: :cannot_start, message: "{e.unquoted()}" }
  }
}

// Refuses an input that saving to `out` would destroy.
fn check_not_same(input: cli.File, out: cli.File) {
  if io.is_same_file(input.path(), out.path()) {
    fail Failure {
      trouble: :cannot_start,
      message: "--out would overwrite the input {input.text()}",
    }
  }
}

fn check_out(out: cli.File, options: Options) {
  {
    if may_write_to(out) { return }

    // If it's an input, that's the more useful thing to say.
    for file in options.files { check_not_same(file, out) }
    if options.catalog is some(file) { check_not_same(file, out) }
    if options.changes is some(file) { check_not_same(file, out) }
  } catch io.Error(e) {
    fail Failure { trouble: :cannot_start, message: "{e.unquoted()}" }
  }

  message = "--out would overwrite {out.text()}, which isn't a merged file"
  fail Failure { trouble: :cannot_start, message }
}

// Writing to one of these replaces nothing, even when it's redirected to a file.
const standard_streams: [Str] = [
  "/dev/stdout", "/dev/stderr", "/dev/fd/1", "/dev/fd/2", "/proc/self/fd/1", "/proc/self/fd/2",
]

fn may_write_to(out: cli.File) -> Bool {
  claim never uses files except [files.read]

  // A regular file that isn't empty has to be read, and found to be a merged file.
  claim if succeeds and result and not standard_streams.has(out.text()) {
    any io.stat(path) returned found {
      identical(path, out.path())
        and if found is some(stat) and stat.kind is :file and stat.size > 0 {
          any io.File.read_all(opened, _) returned contents {
            opened.name == path.display() and layout.is_merged(contents)
          }
        }
    }
  }

  if standard_streams.has(out.text()) { return true }
  stat = io.stat(out.path()) else return true
  if stat.kind is not :file or stat.size == 0 { return true }

  file = io.open(out.path())
  file.read_exact(0, layout.opening.size) is some(start)
    and start == layout.opening.bytes
    and layout.is_merged(file.read_all())
}

fn mistake_in(file: cli.File, mistake: Mistake) -> Failure {
  line = mistake.line.map(number => ", line {number}") else ""
  Failure { trouble: :bad_input, message: "{file.text()}{line}: {mistake.message}" }
}
