import cli
import io
import system
import time { Date }
import ./session
import ./storage

// Saving the journal is the only way that any file is written.
claim never uses files except [files.read, storage.change, storage.sync]

// A dream journal that turns your recurring images into a town you can swim above.
data Options {
  journal: cli.File?,  // keep the journal in this folder, in place of ~/.local/share/dreamtown
  today: Date?,        // act as if it's this date, such as 2027-01-06
}

Options is cli.Cli { journal as "--journal FOLDER", today as "--today DATE" }

fn main() -> u8 {
  options = cli.read<Options>("dreamtown") catch e { return cli.report(e) }
  ending = session.run(
    options.journal?.path() else storage.default_folder(),
    options.today,
  ) catch e {
    return io.report(1, "dreamtown: {system.unquoted_line("{e}")}")
  }

  if ending is :all_saved { 0 } else { 1 }
}
