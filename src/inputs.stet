// Reads an export from its file, with the date order and the lines that the user gave for it.
import io
import ./additions
import ./exports { Export }
import ./given_orders { WrongOrder }
import ./options { Input }
import ./problems { Problem }
import ./readings { Undecided }
import ./reports
import ./saved_dates { Contradiction, SavedDates }
import ./splits { Unsplittable }

// Prints how the export was read, and returns it ready to add to any saved records.
pub fn read_export(input: Input, dates: SavedDates) -> Export fails Problem {
  // With nothing saved to add to, it's just as it was read.
  claim if succeeds and dates.records.size == 0 {
    any load(_, _) returned loaded { result == loaded.0 }
  }

  claim if succeeds and input.named.size == 0 { result.named_lines.size == 0 }

  (export, is_as_saved) = load(input, dates)
  summary = "{export.name}: {reports.reading(export, is_as_saved)}"
  ready = additions.ready_to_add(export, dates.records) catch found {
    fail problems.unsaved(input.file.text(), reports.saved_as_pasted(found))
  }

  reports.say(summary)
  ready
}

pub fn can_load(input: Input) -> Bool {
  _ = load(input, saved_dates.of([])) catch _ { return false }
  true
}

// Returns the export, and whether it took the saved records to tell its date order.
fn load(input: Input, dates: SavedDates) -> (Export, Bool) fails Problem {
  name = input.file.text()
  bytes = io.read(input.file.path()) catch e { fail problems.of_io(e) }
  text = bytes.utf8() else fail problems.unsaved(name, reports.not_text(bytes))
  export_in(text, input, dates) catch e {
    fail match e {
      Undecided(why) => problems.unsaved(name, reports.undecided(why))
      Contradiction(found) => problems.unsaved(name, reports.contradicted(found))
      WrongOrder(found) => problems.unsaved(name, reports.wrong_order(found))
      Unsplittable(why) => problems.unsaved(name, reports.unsplittable(why))
    }
  }
}

fn export_in(text: Str, input: Input, dates: SavedDates) -> (Export, Bool) {
  claim if succeeds and input.named.size == 0 { result.0.named_lines.size == 0 }

  // Splitting puts no message on two dates either.
  claim if succeeds { not saved_dates.is_on_two_dates(result.0, dates.records) }

  // A given order never hides a message. If the export can be read without it, each header in its
  // own style has a date in that order too.
  claim if succeeds and input.order is some(order) {
    if exports.read(input.file.text(), text) returns own { own.reading.has_own_dates_in(order) }
  }

  var (export, is_as_saved) = dates.read(input.file.text(), text, input.order)
  if not input.named.is_empty() {
    export = splits.at_named_lines(export, text, input.named, input.order)
    dates.check(export)
  }

  if input.order is some(order) { given_orders.check(input.file.text(), text, order, dates) }
  (export, is_as_saved)
}
