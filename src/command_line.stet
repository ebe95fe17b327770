// The command line, and all that makes one wrong. A comment on a command or an option is its help.
import cli
import system
import time { Date }
import ./databank { Name }
import ./growth { Kind }
import ./period { Period, Range }
import ./reports { Selection }
import ./series { Nth }

// Fails if the command line is wrong. The message is of the first of these checks that it fails.
pub fn read() -> Command {
  // Each value has to fit its type below, with any `where`, and its option can't be given twice.
  command = cli.read<Command>("vintage", reject_repeats: true)
  check_no_flag_is_repeated()
  if command is :show(_, show) { show.check_days_are_in_order() }
  command
}

// `reject_repeats` only covers options that take a value. On a command line that has been accepted,
// each word that starts with two dashes is an option, up to a `--`.
fn check_no_flag_is_repeated() {
  var seen = Set<Text>()
  for argument in Env.args() {
    word: Text = "{argument}"
    if word == "--" { break }
    if seen.has(word) {
      fail cli.invalid("vintage", "{system.unquoted_line(word)} was given twice")
    }

    if word.starts_with("--") { seen.add(word) }
  }
}

// As a `where`, this would be reported ahead of a repeated flag.
fn Show.check_days_are_in_order(self) {
  if @releases.since is some(since) and @view.as_of is some(as_of) and since > as_of {
    fail cli.invalid("vintage", "--since is after --as-of")
  }
}

// Stores every published revision of economic series, and tells what was known on any day.
pub type Command =
  // add releases from CSV files: released,series,period,value,base
  | add(bank: cli.File, files: Files)
  // print the series directory
  | list(bank: cli.File, View)
  // print the figures that stood, of the series named or else of all
  | show(bank: cli.File, Show)
  // print each change to one figure, such as that for 2024-03 or 2024-Q1
  | history(bank: cli.File, History)
  // measure the typical revisions, of the series named or else of all
  | revisions(bank: cli.File, Revisions)
  // write a standalone databank of what was known on a day
  | extract(bank: cli.File, Extract)

pub fn Command.bank(self) -> read cli.File {
  match self {
    :add(bank, _)
      | :list(bank, _)
      | :show(bank, _)
      | :history(bank, _)
      | :revisions(bank, _)
      | :extract(bank, _) => bank
  }
}

type Files = List<cli.File> where it.size > 0

pub data Show { series: List<Name>, view: View, rates: Rates, periods: Periods, releases: Releases }
pub data History { series: Name, period: Period, view: View, rates: Rates }
pub data Revisions { series: List<Name>, view: View, rates: Rates, periods: Periods }

pub data Extract {
  as_of: Date,    // keep what was released by the end of this day
  out: cli.File,  // the new databank, which mustn't exist yet
}

pub data View {
  as_of: Date?,  // use only what was released by the end of this day
  csv: Bool,     // print CSV
}

pub data Rates {
  growth: Kind?,  // use growth rates, in percent
}

pub data Periods {
  from: Period?,  // leave out the periods that start before this month or quarter does
  to: Period?,    // leave out the periods that end after this month or quarter does
} where not Range { from, to }.is_backward(), "the range ends before it starts"

pub fn Periods.range(self) -> Range { Range { from: @from, to: @to } }

pub data Releases {
  nth: Nth?,     // print each period as it stood after its Nth release
  since: Date?,  // print only what has changed since the end of this day, and by how much
} where nth is none or since is none, "--since can't be used with --nth"

pub fn Releases.selection(self) -> Selection {
  if @nth is some(count) { return :nth(count) }
  if @since is some(day) { return :changed_since(day) }
  :standing
}

Command is cli.Cli { add as "import" }
Show is cli.Cli { series as "SERIES" }
History is cli.Cli { series as "SERIES", period as "PERIOD" }
Revisions is cli.Cli { series as "SERIES" }
Extract is cli.Cli { as_of as "--as-of DATE", out as "-o --out FILE" }
View is cli.Cli { as_of as "--as-of DATE" }
Rates is cli.Cli { growth as "--growth KIND" }
Periods is cli.Cli { from as "--from PERIOD", to as "--to PERIOD" }
Releases is cli.Cli { nth as "--nth N", since as "--since DATE" }
