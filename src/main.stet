// seedlot JOURNAL COMMAND [--on DATE]
import cli
import io
import system
import time { Date }
import ./journal
import ./reports

// Says what class each seed lot in a journal holds, and what may be done with it.
data Options {
  journal: cli.File,
  on: Date?,  // report as of this day, instead of today in UTC
  command: Command,
}

type Command =
  | lots                  // list every lot's class and weight
  | saleable              // list what may be sold
  | plantable(Plantable)  // list what may be replanted, and what it would produce
  | retest                // list what needs a germination test
  | downgrades            // list the event behind each downgrade
  | recall                // list which buyers must be told, and what

data Plantable {
  field: Text?,  // allow for this field's history
}

Options is cli.Cli {
  journal as "JOURNAL", on as "--on DATE", command as "COMMAND"
}

Plantable is cli.Cli { field as "--field FIELD" }

fn answer(text: Str, command: Command, on: Date) -> Text {
  record = journal.parse(text)
  book = record.book_on(on)

  // A mistyped year could otherwise hide a failed inspection without a word.
  if record.entries.get(book.events.size) is some(entry) {
    Log.line("seedlot: events after {on} are left out, starting at line {entry.line_number}")
  }

  match command {
    :lots => reports.lots(book)
    :saleable => reports.saleable(book, on)
    :plantable(options) => reports.plantable(book, on, options.field)
    :retest => reports.retest(book, on)
    :downgrades => reports.downgrade_list(book, record.entries)
    :recall => reports.recall(book, record.entries)
  }
}

fn report_error(exit_code: u8, message: Str) -> u8 {
  io.report(exit_code, "seedlot: {system.unquoted_line(message)}")
}

fn main() -> u8 {
  options = cli.read<Options>("seedlot") catch e { return cli.report(e) }
  on = options.on else time.date(Clock.now())
  text = io.read_text(options.journal.path()) catch e { return report_error(2, "{e}") }
  output = answer(text, options.command, on) catch e { return report_error(1, "{e}") }
  io.with_stdout(add => add("As of {on}\n{output}")) catch e {
    return report_error(3, "output was lost: {e}")
  }

  0
}
