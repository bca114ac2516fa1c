import sim
import server/scenarios { CommandResult, run_command, write_file }

const applications_header = "id,permit_type,filed,decided,withdrawn\n"
const holds_header = "id,from,until\n"

const sample_applications: [u8] = embed "applications.csv"
const sample_holds: [u8] = embed "holds.csv"

fn run_on(
  applications: [u8],
  holds: [u8],
  flags: Str = "",
  as_of: Str = "2026-06-30",
) -> CommandResult {
  write_file("applications.csv", applications)
  write_file("holds.csv", holds)
  run_command("applications.csv holds.csv {as_of} {flags}")
}

fn run_on_sample(flags: Str, as_of: Str = "2026-12-31") -> CommandResult {
  run_on(sample_applications, sample_holds, flags, as_of)
}

fn refusal(message: Str) -> CommandResult {
  CommandResult { exit_code: 1, stderr: "error: {message}\n" }
}

fn warning(name: Str) -> Text {
  "warning: \"{name}\" has no final line ending, so it may be cut short\n"
}

// The figures

// The decks are the README's example. Their waits are 5, 10 and 40 days, with two still open.
test "it prints each type's typical wait, and each open case's outlook" with scenarios {
  applications = """
    id,permit_type,filed,decided,withdrawn
    A,deck,2026-03-01,2026-03-06,
    B,deck,2026-03-01,2026-03-11,
    C,deck,2026-03-01,2026-04-20,
    D,deck,2026-03-01,,
    E,deck,2026-06-10,,
    F,sign,2026-06-01,,2026-06-02
    G,sign,2026-06-29,2026-07-01,
    H,tower,2026-07-01,,
    """
  holds = """
    id,from,until
    C,2026-03-15,2026-03-20
    D,2026-06-09,
    C,2026-03-10,2026-03-18
    """
  stdout = """
    Permit type  Cases  Decided      Typical wait
    deck             5        3           40 days
    sign             2        0  too few finished

    Open case  Permit type    So far      Likely to go  Likely date
    D          deck         100 days  too few finished    not known
    E          deck          20 days           20 days   2026-07-20
    G          sign            1 day  too few finished    not known

    Likely dates assume no further holds.

    """
  scenarios.run(main, autostart: false, () => {
    expect run_on(applications + "\n", holds + "\n") == CommandResult { stdout }
  })
}

test "with --since, it names the period and gives its backlog and its waits" with scenarios {
  start = """
    Period: 2026-07-01 through 2026-12-31

    Permit type   Carried in  Filed  Decided  Withdrawn  Still open  Typical wait
    new building           4      5        0          0           9     not known
    remodel                5     10        6          1           8      123 days
    fence                  0      6        4          0           2        6 days

    Open case  Permit type     So far  Likely to go  Likely date
    P105       new building  319 days     not known    not known
    """
  scenarios.run(main, autostart: false, () => {
    ended = run_on_sample("--since 2026-07-01")
    expect ended.exit_code == 0 and ended.stderr.is_empty()
    expect ended.stdout.starts_with(start)
    expect ended.stdout.contains("P121       remodel       147 days       39 days   2027-02-08\n")
  })
}

test "each open case's row ends with its likely date, with or without a period" with scenarios {
  (flags, remodel_date) = each(("", "2027-04-06"), ("--since 2026-07-01", "2027-05-26"))
  scenarios.run(main, autostart: false, () => {
    printed = run_on_sample(flags).stdout
    for (id, date) in [
      ("P139", "2027-01-02"),
      ("P140", "2027-01-07"),
      ("P105", "not known"),
      ("P136", remodel_date),
    ] {
      expect printed.lines().any(line => line.starts_with(id) and line.ends_with("  {date}"))
    }
  })
}

test "a case on hold keeps its days to go, but its date is later or not known" with scenarios {
  applications = applications_header + "A,deck,2026-03-01,2026-03-31,\nB,deck,2026-06-10,,\n"
  (until, date) = each(("2026-07-10", "2026-07-30"), ("", " not known"))
  scenarios.run(main, autostart: false, () => {
    printed = run_on(applications, holds_header + "B,2026-06-20,{until}").stdout
    expect printed.contains("B          deck         10 days       20 days   {date}\n")
  })
}

test "a type with only a stalled case has its row, and the case is listed" with scenarios {
  applications = applications_header + "A,fence,2026-05-01,,\n"
  holds = holds_header + "A,2026-05-04,\n"
  scenarios.run(main, autostart: false, () => {
    lines = run_on(applications, holds, "--since 2026-06-01").stdout.lines()
    expect lines.has("fence                 1      0        0          0           1     not known")
    expect lines.has("A          fence        3 days     not known    not known")
  })
}

test "a case whose close is mistyped into the future is listed as open" with scenarios {
  scenarios.run(main, autostart: false, () => {
    ended = run_on(applications_header + "A,deck,2026-03-01,2062-03-31,\n", holds_header)
    expect ended.stdout.contains("\nA          deck         121 days  ")
  })
}

const last_line = "Likely dates assume no further holds.\n"

test "a date that's sooner than any case was decided comes with its condition" with scenarios {
  var applications: Text = applications_header + "N,deck,2026-06-30,,\n", holds: Text = holds_header
  for id in 0..100 {
    applications += "{id},deck,2026-03-01,2026-04-10,\n"
    holds += "{id},2026-03-06,2026-04-05\n"
  }

  scenarios.run(main, autostart: false, () => {
    expect run_on(applications, holds).stdout.ends_with("  2026-07-10\n\n{last_line}")
  })
}

// The earliest of these dates are before any filing, and so have no open case.
test "any report's figures end with that condition" (days: u8, period: u8?) with scenarios {
  as_of = Date.from_day_number(20_454 + 2 * Int(days))
  since = period.map(length => "--since {Date.from_day_number(as_of.day_number() - length)}")
  scenarios.run(main, autostart: false, () => {
    expect run_on_sample(since else "", "{as_of}").stdout.ends_with("\n\n{last_line}")
  })
}

// Refused records and periods

test "a record that can't be right is refused by its id, and nothing is printed" with scenarios {
  (rows, holds, reason) = each(
    ("A,deck,2026-03-01,,\nA,sign,2026-03-01,,", "", "it's listed twice"),
    ("B,deck,2026-03-01,,", "A,2026-03-02,", "it has a hold, but isn't listed"),
    ("A,deck,2026-03-01,2026-03-02,2026-03-02", "", "it's both decided and withdrawn"),
    ("A,deck,2026-03-01,2026-02-28,", "", "it was decided or withdrawn before it was filed"),
    ("A,deck,2026-03-01,,", "A,2026-03-03,2026-03-02", "one of its holds ends before it starts"),
    ("A,deck,2026-03-01,,", "A,2026-02-28,", "one of its holds starts before it was filed"),
  )

  scenarios.run(main, autostart: false, () => {
    expect run_on(applications_header + rows, holds_header + holds)
      == refusal("application A: {reason}")
  })
}

test "a period that starts after the report's date is refused, with no figures" with scenarios {
  scenarios.run(main, autostart: false, () => {
    expect run_on_sample("--since 2027-01-01")
      == refusal("the period's first day, 2027-01-01, is after the report's date, 2026-12-31")
  })
}

// Columns, ids and types

test "columns may be in any order, and others are ignored" with scenarios {
  applications = "withdrawn,decided,clerk,filed,permit_type,id\n,2026-03-31,x,2026-03-01,deck,A\n"
  scenarios.run(main, autostart: false, () => {
    ended = run_on(applications, "until,id,from\n2026-03-04,A,2026-03-02\n")
    expect (ended.exit_code, ended.stderr) == (0, "")
    expect ended.stdout.lines().has("deck             1        1       28 days")
  })
}

test "an id may be empty" with scenarios {
  applications = applications_header + ",deck,2026-03-01,2026-03-31,\n"
  scenarios.run(main, autostart: false, () => {
    ended = run_on(applications, holds_header + " ,2026-03-02,2026-03-04\n")
    expect (ended.exit_code, ended.stderr) == (0, "")
    expect ended.stdout.lines().has("deck             1        1       28 days")
  })
}

const spaced_decks = applications_header
  + "A,deck,2026-03-01,2026-03-06,\nB,deck ,2026-03-01,,\nC,\tdeck\u{a0},2026-03-01,,\n"

test "a stray space doesn't split a type, or part a hold from its application" with scenarios {
  start = """
    Permit type  Cases  Decided      Typical wait
    deck             3        1  too few finished


    """
  scenarios.run(main, autostart: false, () => {
    expect run_on(spaced_decks, holds_header).stdout.starts_with(start)
    held = run_on(spaced_decks, holds_header + " B,2026-06-20,\n")
    expect held.stdout.contains("\nB          deck         111 days  ")
  })
}

test "a stray space hides neither a repeated id nor a missing type" with scenarios {
  (row, message) = each(
    ("A ,deck,2026-03-01,,\n", "application A: it's listed twice"),
    ("D,,2026-03-01,,\n", "application D: it has no permit type"),
    ("D, ,2026-03-01,,\n", "application D: it has no permit type"),
  )

  scenarios.run(main, autostart: false, () => {
    expect run_on(spaced_decks + row, holds_header) == refusal(message)
  })
}

test "any other difference in spelling makes another type" with scenarios {
  name = each("new building", "Deck", "de ck", "deck\u{2003}", "deckà")
  scenarios.run(main, autostart: false, () => {
    ended = run_on(spaced_decks + "D,{name},2026-03-01,,\n", holds_header)
    expect ended.stdout.contains("\n{name}  ")
  })
}

type Few = Int where 0 <= it <= 4

fn any_spaces(most: Few) -> Text {
  List.filled_by(Sim.below(most + 1), _ => sim.one_of([" ", "\t", "\u{a0}"])).join("")
}

// Puts spaces around this many of the first cells in each row below the header.
fn with_stray_spaces(file: [u8], columns: Int, most: Few) -> Text {
  var spaced = ""
  for number, line in file.utf8_lossy().lines() {
    var cells: List<Text> = line.split(',').map(cell => "{cell}")
    if number > 0 {
      for edit cell in cells[..columns] { cell = any_spaces(most) + cell + any_spaces(most) }
    }

    spaced += cells.join(",") + "\n"
  }

  spaced
}

test "spaces around any ids and types change nothing that's printed" (most: Few) with scenarios {
  applications = with_stray_spaces(sample_applications, 2, most)
  holds = with_stray_spaces(sample_holds, 1, most)
  scenarios.run(main, autostart: false, () => {
    expect run_on(applications, holds) == run_on(sample_applications, sample_holds)
  })
}

// Damaged files

test "a short row is blamed on the file that has it" with scenarios {
  problem = "a row has a different number of cells than the header, on line 2"
  scenarios.run(main, autostart: false, () => {
    expect run_on(applications_header + "A,deck", holds_header)
      == refusal("\"applications.csv\": {problem}")
    expect run_on(applications_header, holds_header + "A") == refusal("\"holds.csv\": {problem}")
  })
}

test "whatever the damage, a refusal names the file or the application" (
  is_in_holds: Bool,
  place: u8,
  size: u8,
  junk: [u8],
) with scenarios {
  applications = applications_header + "A,deck,2026-03-01,2026-03-06,\nB,deck,2026-03-01,,\n"
  holds = holds_header + "A,2026-03-02,2026-03-04\nB,2026-03-02,\n"
  (name, sound) = if is_in_holds {
    ("holds.csv", holds)
  } else {
    ("applications.csv", applications)
  }

  from = Int(place) % sound.size
  damaged = concat([sound.bytes[..from], junk, sound.bytes[min(from + size % 4, sound.size)..]])

  scenarios.run(main, autostart: false, () => {
    expect run_on(applications, holds).exit_code == 0
    ended = if is_in_holds { run_on(applications, damaged) } else { run_on(damaged, holds) }

    // Some damage, such as to a type's name, leaves the records sound.
    if ended.exit_code == 0 {
      expect ended.stderr == if damaged.ends_with("\n") { "" } else { warning(name) }
      return
    }

    expect ended.exit_code == 1 and ended.stdout.is_empty()
    expect ended.stderr.starts_with("error: \"{name}\": ")
      or ended.stderr.starts_with("error: application ")
  })
}

const march_deck = applications_header + "A,deck,2026-03-01,2026-03-31,"

test "a file with no final line feed gives its figures, and a warning" with scenarios {
  (ending, hold, wait, stderr): (Text, Text, Text, Text) = each(
    ("\n", "A,2026-03-02,", "1 day", warning("holds.csv")),
    ("\n", "A,2026-03-02,2026-03-04", "28 days", warning("holds.csv")),
    ("", "A,2026-03-02,", "1 day", warning("applications.csv") + warning("holds.csv")),
    ("\n", "A,2026-03-02,2026-03-04\n", "28 days", ""),
    ("\r\n", "A,2026-03-02,2026-03-04\r\n", "28 days", ""),
  )

  scenarios.run(main, autostart: false, () => {
    ended = run_on(march_deck + ending, holds_header + hold)
    expect (ended.exit_code, ended.stderr) == (0, stderr)
    expect ended.stdout.contains("  {wait}\n")
  })
}

test "a file that's cut within a date is refused, with no warning" with scenarios {
  scenarios.run(main, autostart: false, () => {
    expect run_on(march_deck + "\n", holds_header + "A,2026-03-0")
      == refusal(`"holds.csv": a row has a different number of cells than the header, on line 2`)
  })
}

test "a cut anywhere within a row gets a warning or a refusal, and never both" with scenarios {
  applications = march_deck + "\r\nB,deck,2026-03-01,,2026-03-09\n"
  holds = holds_header + "A,2026-03-02,2026-03-04\r\nA,2026-03-20,\n"
  (name, whole) = each(("applications.csv", applications), ("holds.csv", holds))
  scenarios.run(main, autostart: false, () => {
    expect run_on(applications, holds).exit_code == 0
    for size in 0..=whole.size {
      kept = whole.first_bytes(size)
      ended = if name == "holds.csv" { run_on(applications, kept) } else { run_on(kept, holds) }
      if ended.exit_code == 0 {
        expect ended.stderr == if kept.ends_with("\n") { "" } else { warning(name) }
      } else {
        expect ended.exit_code == 1 and ended.stdout.is_empty()
        expect ended.stderr.starts_with("error: ") and ended.stderr.lines().size == 1
      }
    }
  })
}
