// Compares the whole command with two slow models, on generated receivers and registers.
import random
import server/scenarios { CommandResult, run_command }
import ../main { dated, no_rows, run_on, with_files }
import ../model
import ../model_reports
import ../samples
import ../small_model { SmallReceiver, SmallRow }
import ./files { Files, frequency_table }

test "matches the small model" (telescope: SmallReceiver, rows: List<SmallRow>) with scenarios {
  lines = rows.map(row => "{row.is_active},{row.place.name},0.{row.center()} kHz,{row.width()} Hz")
  given = Files {
    receiver: telescope.json(),
    sites: "site_id;latitude;longitude\nnear;10.4;10\nfar;10;10.5\nlost;;\n",
    licenses: "license_id\tstatus\ntrue\tactive\nfalse\tcanceled\n",
    frequencies: frequency_table(lines.map(line => line[..])),
  }

  outcome = run_on(given, "{dated} --format ranges")
  if rows.is_empty() {
    expect outcome == no_rows()
    return
  }

  expect outcome.exit_code == 0
  expect outcome.stdout == small_model.ranges(telescope, rows)
  for index, row in rows {
    expect outcome.stderr.contains("line {index + 2},") == (row.is_active and row.place == :lost)
  }
}

test "matches the full model, from hertz to terahertz" (seed: Int) with scenarios {
  var rng = random.new(seed)
  for scale in [100, 1_000_000, 4_000_000_000, 100_000_000_000_000] {
    sample = samples.draw(edit rng, scale)
    given = Files {
      receiver: sample.receiver_file(),
      sites: samples.sites_file,
      licenses: samples.licenses_file,
      frequencies: sample.frequencies_file(),
    }

    with_threshold = samples.Sample { ..sample, threshold: sample.draw_threshold(edit rng) }
    with_files(given, () => {
      for unguarded in [sample, with_threshold] {
        expect_reports(unguarded)
        expect_reports(samples.Sample { ..unguarded, guard: sample.draw_guard(edit rng) })
      }
    })
  }
}

fn expect_reports(sample: samples.Sample) {
  var command = "{dated} --sources {sample.max_sources}"
  if sample.threshold is some(tenths) { command.add(" --threshold {samples.in_tenths(tenths)}") }
  if sample.guard > 0 { command.add(" --guard {sample.guard}") }
  if sample.rows.is_empty() {
    for format in ["text", "json", "ranges"] {
      expect run_command("{command} --format {format}") == no_rows()
    }

    return
  }

  found = model.findings(sample)
  outcome = CommandResult {
    exit_code: if found.damaged == 0 { 0 } else { 1 },
    stderr: model_reports.complaint(found),
  }

  expect run_command(command)
    == CommandResult { ..outcome, stdout: model_reports.text_report(sample, found) }
  expect run_command("{command} --format json")
    == CommandResult { ..outcome, stdout: model_reports.json_report(sample, found) }
  expect run_command("{command} --format ranges") == CommandResult {
    ..outcome,
    stdout: model_reports.ranges(found),
    stderr: model_reports.reviews(found) + outcome.stderr,
  }
}
