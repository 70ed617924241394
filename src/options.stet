// Reads the command line into a list of the exports to read.
import cli
import io
import ./splits { Lines }
import ./stamps { Order }

// Turns chat exports into uniform records (NAME.jsonl) and a keepsake (NAME.html) for each
// conversation. Exits with 1 if something was left unsaved, such as an export whose date order is
// undecidable, and with 2 if a file couldn't be read or written, or NAME isn't saved.
pub data Options {
  files: List<cli.File>,
  out: cli.File,  // the folder to save in
  add: Bool,  // add each export to the saved chat that the phone named it after
  add_to: Text?,  // add all the exports to the saved conversation NAME, whatever they're called
  day_first: List<cli.File>,  // an export that you know is day first, as in 31/12/2024
  month_first: List<cli.File>,  // an export that you know is month first, as in 12/31/2024
  year_first: List<cli.File>,  // an export that you know is year first, as in 2024-12-31
  split: List<Text>,  // a line, or lines as in EXPORT:7-26, that's a real message and wasn't pasted
}

pub Options is cli.Cli {
  files as "EXPORT",
  out as "-o --out FOLDER",
  add_to as "--add-to NAME",
  day_first as "--day-first EXPORT",
  month_first as "--month-first EXPORT",
  year_first as "--year-first EXPORT",
  split as "--split EXPORT:LINE"
}

// An export to read, with its date order and the lines to split off if the user gave any.
pub data Input { file: cli.File, order: Order?, named: List<Lines> }

// What one `--split` says.
data Split { export: Text, lines: Lines }

// Each `value` is what came after a `--split`.
pub type Mistake =
  | no_exports
  | two_orders(export: Text)
  | wrong_lines(value: Text)
  | unknown_export(value: Text, export: Text)

// Lists each file once, so that `*.txt --day-first short.txt` does what it seems to.
pub fn Options.inputs(self) -> List<Input> fails Mistake {
  claim if succeeds and @split.size == 0 {
    every input in result { input.named.size == 0 }
  }

  var asked = List<Split>()
  for value in @split { asked.push(@split_in(value)) }

  var inputs = List<Input>()
  for file in @files { add_input(edit inputs, file, none, asked) }
  for file in @day_first { add_input(edit inputs, file, :day_first, asked) }
  for file in @month_first { add_input(edit inputs, file, :month_first, asked) }
  for file in @year_first { add_input(edit inputs, file, :year_first, asked) }
  if inputs.is_empty() { fail Mistake.no_exports }
  inputs
}

fn Options.split_in(self, value: Str) -> Split fails Mistake {
  (export, numbers) = value.cut_last(':')
  lines = splits.parse_lines(numbers else "") else fail Mistake.wrong_lines(value)
  files = @files + @day_first + @month_first + @year_first
  if not files.any(file => file.text() == export) { fail Mistake.unknown_export(value, export) }
  Split { export, lines }
}

fn add_input(edit inputs: List<Input>, file: cli.File, order: Order?, asked: [Split])
    fails Mistake {
  named = asked.filter(split => split.export == file.text()).map(split => split.lines)
  for edit input in inputs {
    // If a file can't be looked at, that's reported when it's read.
    is_same = io.is_same_file(input.file.path(), file.path()) catch _ { false }
    if not is_same { continue }
    if input.order is not none and input.order != order { fail Mistake.two_orders(file.text()) }

    input.order = order
    input.named.extend(named)
    return
  }

  inputs.push(Input { file, order, named })
}
