// Reads a permit office's records from two CSV files, and prints the typical wait for each permit
// type and the outlook for each open case.

import cli
import csv
import io
import permit_waits { Application, Caseload, Hold, Report }
import time { Date }
import unicode

// Estimates permit waiting times, as they stood at the end of DATE.
data Options {
  applications: cli.File,
  holds: cli.File,
  as_of: Date,
  since: Date?,  // the first day of the period to report on
}

Options is cli.Cli {
  applications as "APPLICATIONS", holds as "HOLDS", as_of as "DATE"
}

data ApplicationRow { id: Text, permit_type: Text, filed: Date, decided: Date?, withdrawn: Date? }
ApplicationRow is csv.Csv

data HoldRow { id: Text, from: Date, until: Date? }
HoldRow is csv.Csv

data BadRecord { id: Text, reason: Text }

BadRecord is Shown {
  fn text(self) -> Text { "application {@id}: {@reason}" }
}

data BadFile { name: Text, reason: Text }

BadFile is Shown {
  fn text(self) -> Text { "\"{@name}\": {@reason}" }
}

fn main() -> u8 {
  options = cli.read<Options>("demo") catch e { return cli.report(e) }
  var warnings = List<LogLine>()
  applications = read_applications(options.applications, options.holds, edit warnings)

  var caseload = match options.since {
    none => Caseload.new(options.as_of)
    some(since) => Caseload.for_period(since, options.as_of)
  }

  for id, application in applications {
    caseload.add(application) catch problem { fail BadRecord { id, reason: "{problem}" } }
  }

  // These wait until nothing can be refused, since a refusal prints only its error.
  for warning in warnings { Log.line(warning) }

  report = caseload.report()
  if report.since is some(since) {
    print_period(report, since)
  } else {
    print_typical_waits(report)
  }

  print_open_cases(report, applications)
  Console.print("Likely dates assume no further holds.")
  0
}

fn read_applications(
  applications_file: cli.File,
  holds_file: cli.File,
  edit warnings: List<LogLine>,
) -> Map<Text, Application> {
  var applications = Map<Text, Application>()
  for row in read_rows<ApplicationRow>(applications_file, edit warnings) {
    (id, permit_type) = (trim_spaces(row.id), trim_spaces(row.permit_type))
    if applications.has(id) { fail BadRecord { id, reason: "it's listed twice" } }
    outcome = outcome_of(row) else fail BadRecord { id, reason: "it's both decided and withdrawn" }
    if permit_type.is_empty() { fail BadRecord { id, reason: "it has no permit type" } }
    applications[id] = Application { permit_type, filed: row.filed, outcome }
  }

  for row in read_rows<HoldRow>(holds_file, edit warnings) {
    id = trim_spaces(row.id)
    edit application = applications.get(id)
      else fail BadRecord { id, reason: "it has a hold, but isn't listed" }
    application.holds.push(Hold { from: row.from, until: row.until })
  }

  applications
}

fn read_rows<Row: csv.Csv + Owned>(file: cli.File, edit warnings: List<LogLine>) -> List<Row> {
  text = io.read_text(file.path())
  if not text.ends_with("\n") {
    name = quoted_line(file.text())
    warnings.push("warning: {name} has no final line ending, so it may be cut short")
  }

  csv.decode<Row>(text, ',') catch e { fail BadFile { name: file.text(), reason: "{e}" } }
}

// Drops spaces, tabs and no-break spaces from both ends. `unicode.trim` would drop others too.
fn trim_spaces(cell: Str) -> Str {
  var rest = cell
  loop {
    shorter = rest.trim_chars(space_or_tab).trim_prefix(no_break_space).trim_suffix(no_break_space)
    if shorter.size == rest.size { return rest }
    rest = shorter
  }
}

const space_or_tab = ascii_set(" \t")
const no_break_space = "\u{a0}"

// Returns none if the row has two outcomes.
fn outcome_of(row: ApplicationRow) -> permit_waits.Outcome? {
  match (row.decided, row.withdrawn) {
    (none, none) => :open
    (some(date), none) => :decided(date)
    (none, some(date)) => :withdrawn(date)
    (some(_), some(_)) => none
  }
}

fn print_typical_waits(report: Report) {
  var rows: List<List<Text>> = [["Permit type", "Cases", "Decided", "Typical wait"]]
  for permit_type, curve in report.curves {
    rows.push([permit_type, "{curve.cases}", "{curve.decided}", wait_text(report, curve.median())])
  }

  Console.print(unicode.format_table(rows, [:left, :right, :right, :right]))
}

fn print_period(report: Report, since: Date) {
  var rows: List<List<Text>> = [
    ["Permit type", "Carried in", "Filed", "Decided", "Withdrawn", "Still open", "Typical wait"],
  ]
  for permit_type, curve in report.curves {
    backlog = report.backlog(permit_type) else panic("each of a period's types has a backlog")
    rows.push([
      permit_type,
      "{backlog.carried_in}",
      "{backlog.filed}",
      "{backlog.decided}",
      "{backlog.withdrawn}",
      "{backlog.still_open}",
      wait_text(report, curve.median()),
    ])
  }

  Console.print("Period: {since} through {report.as_of}\n")
  Console.print(unicode.format_table(rows, [:left, :right, :right, :right, :right, :right, :right]))
}

fn print_open_cases(report: Report, applications: Map<Text, Application>) {
  var rows: List<List<Text>> = [
    ["Open case", "Permit type", "So far", "Likely to go", "Likely date"],
  ]
  for id, application in applications {
    if not application.is_open_on(report.as_of) { continue }
    so_far = application.wait(report.as_of) else panic("an open application has been filed")
    rows.push([
      id,
      application.permit_type,
      days_text(so_far.age()),
      wait_text(report, report.remaining_wait(application)),
      if report.likely_date(application) is some(date) { "{date}" } else { "not known" },
    ])
  }

  Console.print(unicode.format_table(rows, [:left, :left, :right, :right, :right]))
}

fn wait_text(report: Report, wait: Int?) -> Text {
  if wait is some(days) { return days_text(days) }

  // In a period, an unseen age can hide a wait however many cases have finished.
  if report.since is none { "too few finished" } else { "not known" }
}

fn days_text(days: Int) -> Text { days.with_noun("day", "days") }
