// The command: it reads the four files, surveys the register and prints the report.
import cli
import io
import system
import time { Date }
import ./guard { Guard }
import ./input { Unusable }
import ./json_report
import ./level { Decibels }
import ./licenses
import ./multiline { Multiline, TableName }
import ./policy { Policy }
import ./receiver { Receiver }
import ./sites
import ./survey
import ./text_report
import ./transmitters { Transmitter }

// Lists the telescope channels that licensed transmitters could spoil.
data Options {
  receiver: cli.File,        // the receiver's description, in JSON
  sites: cli.File,           // the table of sites
  licenses: cli.File,        // the table of licenses
  frequencies: cli.File,     // the table of frequencies
  date: Date?,               // the day of the observation (default: today, in UTC)
  format: Format = :text,    // how to write the report
  sources: SourceCount = 5,  // how many sources to name for each range
  threshold: Decibels?,      // the weakest level worth flagging, in dBW/m2
  guard: Guard = Guard {},   // how many more channels to ignore on each side of a range
  multiline: Multiline?,     // the tables whose cells may hold line breaks, as in sites,licenses
}

type Format = text | json | ranges
type SourceCount = Int where it >= 1

Options is cli.Cli {
  format as "--format",
  threshold as "--threshold LEVEL",
  guard as "--guard N",
  multiline as "--multiline TABLES"
}

fn Options.is_multiline(self, name: TableName) -> Bool {
  @multiline is some(named) and named.tables.has(name)
}

// The report is whole, but some transmitters are in doubt because their rows are damaged.
const exit_damaged: u8 = 1
const exit_bad_input: u8 = 2
const exit_output_lost: u8 = 3

// Whichever step fails, the message names the file.
fn load<T: Owned>(file: cli.File, parse: fn(Str) -> T fails Unusable) -> T {
  text = io.read_text(file.path()) catch e { fail Unusable { message: "{e.unquoted()}" } }
  parse(text) catch e { fail Unusable { message: "{file.text()}: {e.message}" } }
}

fn load_register(options: Options, telescope: Receiver, day: Date) -> List<Transmitter> {
  all_sites = load(options.sites, text => sites.parse(text, options.is_multiline(:sites)))
  all_licenses =
    load(options.licenses, text => licenses.parse(text, day, options.is_multiline(:licenses)))

  threshold = options.threshold
  load(options.frequencies, text => {
    is_multiline = options.is_multiline(:frequencies)
    transmitters.join(text, all_licenses, all_sites, telescope.location, threshold, is_multiline)
  })
}

fn run(options: Options) -> u8 {
  day = options.date else time.date(Clock.now())
  telescope = load(options.receiver, text => receiver.parse(text))
  register = load_register(options, telescope, day)
  policy = Policy { threshold: options.threshold, guard: options.guard }
  found = survey.survey(register, telescope, policy)

  report = match options.format {
    :text => text_report.write(found, day, options.sources)
    :json => json_report.write(found, day, options.sources)
    :ranges => text_report.write_ranges(found)
  }

  io.with_stdout(print => print(report)) catch e {
    return complain(exit_output_lost, "the report is incomplete: {e}")
  }

  // The bare ranges have no room for the list for review, which mustn't be lost.
  if options.format == :ranges and not found.reviews.is_empty() {
    if Stderr.write(text_report.write_reviews(found)) is :failed(_) {
      return complain(exit_output_lost, "the list for review is incomplete")
    }
  }

  damaged = found.reviews.count(review => review.doubts().any(doubt => doubt is :damage(_)))
  if damaged == 0 { return 0 }
  count = damaged.with_noun("transmitter has", "transmitters have")
  complain(exit_damaged, "{count} damaged entries: see the list for review")
}

fn complain(exit_code: u8, message: Str) -> u8 {
  io.report(exit_code, "flagger: {system.unquoted_line(message)}")
}

fn main() -> u8 {
  options = cli.read<Options>("flagger", reject_repeats: true) catch e { return cli.report(e) }
  run(options) catch e { complain(exit_bad_input, e.message) }
}
