// What `import` takes and refuses, and its notes and warnings.
import server/scenarios { CommandResult, read_file_bytes, run_command, write_file }
import /src/helpers { header }
import /src/machine { added, output_of, refused, started, with_bank, with_no_bank }
import /src/samples

test "importing again, or in another order, gives the same file" with scenarios {
  with_bank(samples.basic, () => {
    _ = output_of("import bank july.csv jobs.csv releases.csv", added("JOBS"))
    _ = output_of("import other jobs.csv july.csv", started("other"))
    _ = output_of("import other releases.csv")
    expect read_file_bytes("other") == read_file_bytes("bank")
  })
}

test "a mistyped databank or series gets a note" with scenarios {
  with_bank(samples.basic, () => {
    expect run_command("import ./bnak july.csv") == CommandResult {
      stdout: "imported 2 rows of 2 series\n",
      stderr: "vintage: note: started a new databank, ./bnak\n",
    }

    write_file("slip.csv", "{header}2024-03-28,gdp,2023-Q3,4.8,")
    expect run_command("import bank slip.csv july.csv jobs.csv") == CommandResult {
      stdout: "imported 4 rows of 4 series\n",
      stderr: "vintage: note: JOBS is a new series\nvintage: note: gdp is a new series\n",
    }

    expect output_of("import bank slip.csv") == "imported 1 row of 1 series\n"
  })
}

test "a withdrawal of nothing gets a warning, and hides a figure that's imported later"
    with scenarios {
  with_bank(samples.basic, () => {
    write_file("gone.csv", "{header}2024-08-01,JOBS,2024-06,withdrawn,\n")
    expect run_command("import bank gone.csv") == CommandResult {
      stdout: "imported 1 row of 1 series\n",
      stderr: added("JOBS")
        + "vintage: warning: JOBS: the release of 2024-08-01 withdraws 2024-06, which has no earlier figure\n",
    }

    _ = output_of("import bank jobs.csv")
    expect output_of("show bank JOBS --csv") == "{header}2024-08-01,JOBS,2024-06,withdrawn,\n"
  })
}

test "a release that only repeats a withdrawal gets no warning" with scenarios {
  // 2023-Q2 never had a figure, and 2023-Q3's has already been withdrawn.
  repeats = ["2024-05-30", "2024-06-27"].map(
    day => "{day},GDP,2023-Q2,withdrawn,\n{day},GDP,2023-Q3,withdrawn,\n"
  )
  with_bank(samples.basic, () => {
    write_file("repeats.csv", header + repeats.join(""))
    expect run_command("import bank repeats.csv") == CommandResult {
      stdout: "imported 4 rows of 1 series\n",
      stderr: "vintage: warning: GDP: the release of 2024-05-30 withdraws 2023-Q2, which has no earlier figure\n",
    }

    expect output_of("show bank --to 2023-Q3 --csv")
      == "{header}2024-05-30,GDP,2023-Q2,withdrawn,\n2024-04-25,GDP,2023-Q3,withdrawn,\n"
  })
}

test "a refused import stores none of its files" with scenarios {
  (row, message) = each(
    (
      "2024-02-28,GDP,2023-Q3,4.9,",
      "GDP: the release of 2024-02-28 already has 2023-Q3 as 4.90, so it can't be 4.9",
    ),
    ("2024-08-01,GDP,2024-07,1.0,", "GDP: it's quarterly, but the import is monthly"),
    (
      "2024-08-01,CPI,2024-07,111.0,",
      "CPI: some of its figures would have a base year, and others none",
    ),
    ("2024-08-01,CPI", "bad.csv: a row has a different number of cells than the header, on line 2"),
  )
  with_bank(samples.basic, () => {
    before = read_file_bytes("bank")
    write_file("bad.csv", "{header}{row}\n")
    expect run_command("import bank jobs.csv bad.csv") == refused(message)
    expect read_file_bytes("bank") == before
  })
}

test "ditto marks that would swallow a withdrawal are refused" with scenarios {
  rows: List<Text> = [
    "released,series,period,value,base,note\n",
    "2024-01-25,GDP,2023-Q3,4.9,,provisional\n",
    "2024-01-25,GDP,2023-Q4,3.3,,\"\n",
    "2024-02-28,GDP,2023-Q4,withdrawn,,\"\n",
  ]
  with_no_bank(() => {
    write_file("ditto.csv", rows.join(""))
    expect run_command("import all.bank jobs.csv ditto.csv")
      == refused("ditto.csv: line 3: a quote begins a cell that spans lines")
    expect read_file_bytes("all.bank") is none
  })
}

test "a note may hold a comma or a ditto mark, if it's quoted" with scenarios {
  rows: List<Text> = [
    "released,series,period,value,base,note",
    "2024-01-25,GDP,2023-Q3,4.9,,\"provisional, rounded\"",
    "2024-01-25,GDP,2023-Q4,3.3,,\"\"\"\"",
    "2024-02-28,GDP,2023-Q4,withdrawn,,in error",
  ]
  with_no_bank(() => {
    write_file("notes.csv", rows.join("\n"))
    expect output_of("import bank notes.csv", started("bank")) == "imported 3 rows of 1 series\n"
    expect output_of("show bank --csv")
      == "{header}2024-01-25,GDP,2023-Q3,4.9,\n2024-02-28,GDP,2023-Q4,withdrawn,\n"
  })
}

test "a file that's cut inside its last value or name is refused" with scenarios {
  (heading, rows) = each(
    (
      "released,series,period,base,value",
      "2024-01-11,CPI,2023-11,2015,101.2\n2024-01-11,CPI,2023-12,2015,10",
    ),
    ("released,period,value,base,series", "\n2024-02-13,2024-01,101.9,2015,CP"),
  )
  with_bank(samples.basic, () => {
    before = read_file_bytes("bank")
    write_file("cut.csv", "{heading}\n{rows}")
    expect run_command("import bank jobs.csv cut.csv")
      == refused("cut.csv: line 3: the file may be cut short, or else needs a line ending")
    expect read_file_bytes("bank") == before
  })
}

test "a file whose last value has its line ending is taken, beside one with other columns"
    with scenarios {
  with_no_bank(() => {
    write_file(
      "whole.csv",
      """
        released,series,period,base,value
        2024-01-11,CPI,2023-11,2015,101.2
        2024-01-11,CPI,2023-12,2015,101.5

        """,
    )
    expect output_of("import bank whole.csv jobs.csv", started("bank"))
      == "imported 3 rows of 2 series\n"
    expect output_of("show bank --csv") == """
      released,series,period,value,base
      2024-01-11,CPI,2023-11,101.2,2015
      2024-01-11,CPI,2023-12,101.5,2015
      2024-07-05,JOBS,2024-06,206,

      """
  })
}
