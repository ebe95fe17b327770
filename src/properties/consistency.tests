// Compares the program's answers with each other, on generated series. These tests use no model, so
// they don't share a model's reading of the rules.
import server/scenarios { run_command, write_file }
import ./draws { BusySeries, SmallNth }
import ./rows { Day, csv_of, date_of, date_width, periods_of, released_by, with_bank_of }

const growth_options: [Str] = ["", " --growth period", " --growth year", " --growth annualized"]

fn printed_rows(command: Str) -> List<Text> {
  outcome = run_command(command)
  expect outcome.exit_code == 0
  outcome.stdout.lines()[1..].map(line => copy line)
}

// This is what people would otherwise do by hand.
test "--since has just the rows that differ between two runs of show" (busy: BusySeries, since: Day)
    with scenarios {
  set_time_limit(120s)
  with_bank_of(busy.rows(), () => {
    for growth in growth_options {
      show = "show bank --csv{growth}"
      earlier = printed_rows("{show} --as-of {date_of(since)}")
      changed = printed_rows(show)
        .filter(row => earlier.all(other => other[date_width..] != row[date_width..]))
      expect printed_rows("{show} --since {date_of(since)}").map(row => copy row.cut_last(',').0)
        == changed
    }
  })
}

// The rows that a report prints for that day and earlier ones.
fn rows_by(day: Day, command: Str) -> Set<Text> {
  outcome = run_command("{command} --csv")
  expect outcome.exit_code == 0 or outcome.stderr.contains(" no ")
  Set.of(
    outcome.stdout.lines().filter(line => line[..date_width] <= date_of(day)).map(line => copy line)
  )
}

test "a row is the same in a databank that has nothing released after its day" (
  busy: BusySeries,
  nth: SmallNth,
  day: Day,
) with scenarios {
  set_time_limit(120s)
  held = busy.rows()
  with_bank_of(held, () => {
    write_file("early.csv", csv_of(released_by(held, day)))
    expect run_command("import early early.csv").exit_code == 0
    for growth in growth_options {
      expect rows_by(day, "show early{growth}").has_all(rows_by(day, "show bank{growth}"))
      expect rows_by(day, "show early --nth {nth}{growth}")
        == rows_by(day, "show bank --nth {nth}{growth}")
      for since in 1..=day {
        options = "--since {date_of(since)}{growth}"
        expect rows_by(day, "show early {options}").has_all(rows_by(day, "show bank {options}"))
      }

      for period in periods_of(held) {
        expect rows_by(day, "history early A {period}{growth}")
          == rows_by(day, "history bank A {period}{growth}")
      }
    }
  })
}
