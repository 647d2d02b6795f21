// An option that takes no value, and whose uses are counted so that a second can be refused.
//
// The library's `reject_repeats` covers only the options that take a value. But it gives a List an
// item for each use of its option, so a flag is declared as one.
import cli

pub type Flag = distinct List<Bool>

pub Flag is cli.Cli

pub fn Flag.is_given(self) -> Bool { @value.size > 0 }

pub fn Flag.is_repeated(self) -> Bool { @value.size > 1 }

// The library's help says that any List can be repeated, but a Flag can't.
pub fn help_text(lines: [LogLine]) -> Text {
  lines.map(line => "{line}".trim_suffix(" (can be repeated)") + "\n").join("")
}
