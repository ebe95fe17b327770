// Compares the reports' options with their model, on generated series of spread rows.
import server/scenarios { run_command }
import /src/machine { printing }
import ./draws { BusySeries, Ends, SmallNth, SparseSeries }
import ./model
import ./options_model
import ./rows { Day, Row, csv_of, date_of, last_day, released_by, with_bank_of }

fn check_rate_history(source: Str, rows: [Row], name: Str, period: Str, growth: Str) {
  outcome = run_command("history {source} {name} {period} --growth {growth}")
  if options_model.rate_history_of(rows, name, period, growth) is some(printed) {
    expect outcome == printing(printed)
  } else {
    expect outcome.exit_code == 1 and outcome.stdout == ""
  }
}

// `source` names the file, and the day that these rows were known by.
fn check_options(source: Str, rows: [Row], ends: Ends, nth: Int) {
  for growth in options_model.growth_kinds {
    for row in model.standing(rows) {
      check_rate_history(source, rows, row.name, row.period, growth)
    }
  }

  ranged = "{source}{ends.options()}"
  if options_model.is_backward(ends) {
    for command in ["show", "revisions"] { expect run_command("{command} {ranged}").exit_code == 2 }
    return
  }

  kept = rows.filter(row => options_model.keeps(ends, row.period))
  expect run_command("show {ranged}") == printing(csv_of(model.standing(kept)))
  expect run_command("revisions {ranged}") == printing(model.revisions_of(kept))
  expect run_command("show {ranged} --nth {nth}")
    == printing(options_model.nth_figures_of(rows, ends, nth))
  for growth in options_model.growth_kinds {
    expect run_command("show {ranged} --growth {growth}")
      == printing(options_model.rates_of(rows, growth, ends))
    expect run_command("show {ranged} --growth {growth} --nth {nth}")
      == printing(options_model.rates_of(rows, growth, ends, nth))
    expect run_command("revisions {ranged} --growth {growth}")
      == printing(options_model.rate_revisions_of(rows, growth, ends))
  }
}

test "every option agrees with a plain list of rows" (
  busy: BusySeries,
  sparse: SparseSeries,
  ends: Ends,
  nth: SmallNth,
  day: Day,
) with scenarios {
  set_time_limit(120s)
  held = busy.rows() + sparse.rows()
  with_bank_of(held, () => {
    check_options("bank --csv", held, Ends {}, nth)
    check_options("bank --csv", held, ends, nth)
    check_options("bank --csv --as-of {date_of(day)}", released_by(held, day), ends, nth)
  })
}

// `source` names the file, any series, and the day that these rows were known by.
fn check_since(source: Str, rows: [Row], ends: Ends, since: Day) {
  command = "show {source}{ends.options()} --since {date_of(since)} --csv"
  if options_model.is_backward(ends) {
    expect run_command(command).exit_code == 2
    return
  }

  expect run_command(command) == printing(options_model.changed_figures_of(rows, ends, since))
  for growth in options_model.growth_kinds {
    expect run_command("{command} --growth {growth}")
      == printing(options_model.changed_rates_of(rows, growth, ends, since))
  }
}

test "--since agrees with a plain list of rows" (
  busy: BusySeries,
  sparse: SparseSeries,
  ends: Ends,
  day: Day,
) with scenarios {
  set_time_limit(120s)
  held = busy.rows() + sparse.rows()
  known = released_by(held, day)
  with_bank_of(held, () => {
    expect run_command("extract bank --as-of {date_of(day)} -o extract").exit_code == 0
    for since in 1..=last_day {
      check_since("bank", held, Ends {}, since)
      check_since("bank A", held.filter(row => row.name == "A"), ends, since)
    }

    for since in 1..=day {
      check_since("bank --as-of {date_of(day)}", known, Ends {}, since)
      check_since("extract", known, ends, since)
    }
  })
}
