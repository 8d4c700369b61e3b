// Counts generated elections, and compares each with the plain count or with a disguised copy.
import csv
import random
import server/scenarios { CommandResult, run_command, write_file }
import ../disguises
import ../main { failed, with_tool }
import ../model
import ../polls { Poll }

pub fn catalog_option(poll: Poll) -> Str {
  if poll.has_catalog { " --catalog catalog" } else { "" }
}

// Counts with and without a catalog. The files are named in a random order.
fn expect_plain_count(drawn: Poll, edit rng: random.Rng) {
  wanted = Poll { ..drawn, has_catalog: each(false, true) }
  poll = model.within_budget(wanted)
  var sites = poll.sites()
  rng.shuffle(edit sites)
  with_tool(() => {
    for site in sites { write_file(site.name, poll.place_file(site)) }
    write_file("list", model.changes_file(poll))
    write_file("catalog", model.catalog_file(poll, edit rng))

    files = sites.map(site => site.name).join(" ")
    expect csv.rows(run_command("{files} --listings").stdout, ';') == model.listing_rows(poll)

    flag = if poll.citywide_ids { " --citywide-ids" } else { "" }
    options = "{flag}{catalog_option(poll)}"
    if model.overcommitment(wanted) is some(message) {
      write_file("costly", model.changes_file(wanted))
      expect run_command("{files} --changes costly{options}") == failed(1, "costly: {message}")
    }

    result = run_command("{files} --changes list{options}")
    expect result.exit_code == 0
    expect csv.rows(result.stdout, ';') == model.merged_rows(poll)
    expect result.stderr.starts_with("{model.warnings(poll)}Project ")
    expect result.stderr.ends_with(model.totals(poll))
  })
}

test "the merged file agrees with a plain count" (poll: Poll, seed: u32) with scenarios {
  var rng = random.new(seed)
  expect_plain_count(poll, edit rng)
}

test "a busy election agrees with a plain count" (poll: Poll, seed: u32) with scenarios {
  var rng = random.new(seed)
  busy = poll.with_crowd(edit rng)
  expect_plain_count(busy, edit rng)
}

// Counts the poll with each of its files passed through `rewrite`.
pub fn count_rewritten(poll: Poll, rewrite: fn(Str) -> Text) -> CommandResult {
  for site in poll.sites() { write_file(site.name, rewrite(poll.place_file(site))) }
  write_file("list", rewrite(model.changes_file(model.within_budget(poll))))
  var rng = random.new(0)
  write_file("catalog", rewrite(model.catalog_file(poll, edit rng)))
  files = poll.sites().map(site => site.name).join(" ")
  run_command("{files} --changes list{catalog_option(poll)}")
}

// Leaves out the refused ballots, whose rows are given just as they were sent.
fn counted_part(result: CommandResult) -> Text { result.stdout.cut_text("\nREFUSED\n").0 }

test "what can't be seen never changes the count" (poll: Poll, seed: u32) with scenarios {
  var rng = random.new(seed)
  busy = poll.with_crowd(edit rng)
  with_tool(() => {
    plain = count_rewritten(busy, file => file)
    disguised = count_rewritten(busy, file => disguises.with_unseen(file, edit rng))
    expect disguised.exit_code == 0 and disguised.stderr == plain.stderr
    expect counted_part(disguised) == counted_part(plain)
  })
}

test "empty cells and rows never change the count" (poll: Poll, seed: u32) with scenarios {
  var rng = random.new(seed)
  busy = poll.with_crowd(edit rng)
  with_tool(() => {
    plain = count_rewritten(busy, file => file)
    padded = count_rewritten(busy, file => disguises.with_empty_cells(file, edit rng))
    expect padded.exit_code == 0 and padded.stderr == plain.stderr
  })
}
