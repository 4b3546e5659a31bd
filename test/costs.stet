// Checks the costs that README.md promises, with a function for each promise.
//
// The tables and calls are in workloads/. This has `stet eval --cost` run them, since that counts
// their work and memory, and a count doesn't depend on how busy the machine is.

import exec
import json { Json }
import ./workloads/many_rows { Call }

fn main() {
  indexed_calls_do_not_grow_with_the_table()
  editing_every_row_is_linear()
  needless_rules_take_no_memory()
  no_call_copies_a_shared_cell_for_each_row()
  rows_that_have_left_take_no_memory()
  work_is_quadratic_in_the_number_of_short_rules()
  refusing_a_typo_costs_about_what_the_edit_does()
}

fn indexed_calls_do_not_grow_with_the_table() {
  small = work_of_calls(1000)
  large = work_of_calls(20_000)
  for at, call in Call.all {
    report(
      "{call.name}: {small[at]} units of work, and {large[at]} with 20 times the rows",
      0 < large[at] <= 2 * small[at],
    )
  }
}

// Returns the work of each call, without that of filling the table.
fn work_of_calls(size: Size) -> List<Int> {
  filling = measure("many_rows", "fill_and_call(none, {size})").work
  Call.all.map(
    call => measure("many_rows", "fill_and_call(Call.{call.name}, {size})").work - filling
  )
}

fn editing_every_row_is_linear() {
  few = measure("many_rows", "edit_every_row(1000)").work
  many = measure("many_rows", "edit_every_row(20000)").work
  report("edit_every_row: {few} units of work, and {many} with 20 times the rows", many <= 25 * few)
}

fn needless_rules_take_no_memory() {
  plain = measure("many_rows", "store_addresses(false)").peak_bytes
  wordy = measure("many_rows", "store_addresses(true)").peak_bytes
  report(
    "store_addresses: {plain} bytes, and {wordy} with repeated and implied rules",
    wordy <= plain + plain / 100,
  )
}

// A call may still hold a few copies.
fn no_call_copies_a_shared_cell_for_each_row() {
  size = 10_000
  workloads = [
    "make_every_call", "rename_town", "edit_in_place", "leave_blanks", "compare_histories",
    "share_text",
  ]

  for workload in workloads {
    small = measure("shared_cells", "{workload}(0)").peak_bytes
    extra = measure("shared_cells", "{workload}({size})").peak_bytes - small
    report("{workload}: {extra / size} copies of a shared cell", extra <= 20 * size)
  }
}

// Each round leaves only a row or two behind, so a hundred of them shouldn't need much more memory.
fn rows_that_have_left_take_no_memory() {
  for workload in ["come_and_go", "ship_box"] {
    few = measure("passing_rows", "{workload}(5)").peak_bytes
    many = measure("passing_rows", "{workload}(100)").peak_bytes
    report("{workload}: {few} bytes for 5 rounds, and {many} for 100", many <= 2 * few)
  }
}

// Four times the columns and rules may take sixteen times the work, and a little for chance.
fn work_is_quadratic_in_the_number_of_short_rules() {
  for workload in ["declare_at_random", "declare_chain", "blank_end_of_chain"] {
    narrow = measure("wide_tables", "{workload}(100)").work
    wide = measure("wide_tables", "{workload}(400)").work
    report(
      "{workload}: {narrow} units of work for 100 columns, and {wide} for 400",
      wide <= 20 * narrow,
    )
  }
}

fn refusing_a_typo_costs_about_what_the_edit_does() {
  for is_split in [false, true] { compare_refusal("move_to_zip", "{is_split}") }
  for count in [25, 50, 100] { compare_refusal("recode_survey", "{count}") }
  for seed in 0..30 { compare_refusal("reassign_at_random", "{seed}") }
}

// A refusal may take twice the work of the edit itself, and a tenth more memory in all.
fn compare_refusal(workload: Str, argument: Str) {
  filling = measure("typos", "{workload}(Attempt.skipped, {argument})")
  edited = measure("typos", "{workload}(Attempt.known, {argument})")
  refused = measure("typos", "{workload}(Attempt.mistyped, {argument})")
  work = 100 * (refused.work - filling.work) / (edited.work - filling.work)
  memory = 100 * refused.peak_bytes / edited.peak_bytes
  report(
    "{workload}({argument}): refusing takes {work}% of the work, and {memory}% of the memory",
    work <= 200 and memory <= 110,
  )
}

// The parts of eval's output that are needed here.
data Output is Json { lines: List<Line> }
data Line is Json { cases: List<Case> }
data Case is Json { ending: Text, work: Int, peak_bytes: Int }

data Wrong { what: Text }

Wrong is Shown {
  fn text(self) -> Text { @what }
}

// Runs a call of a function in one of the modules in workloads/.
fn measure(module: Str, call: Str) -> Case {
  file = "test/workloads/{module}.stet"
  printed =
    exec.output("stet eval {exec.any_argument(file)} --cost --json {exec.any_argument(call)}")
  case = json.decode<Output>(printed).lines[0].cases[0]
  if case.ending != "finished" { fail Wrong { what: printed } }
  case
}

// Prints what was measured, and fails with the same words if that breaks the promise.
fn report(what: Str, is_as_promised: Bool) {
  Console.print(what)
  if not is_as_promised { fail Wrong { what } }
}
