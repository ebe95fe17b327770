// These tests run the real main on a simulated machine.
import codec
import server/scenarios { CommandResult, check_all_or_nothing, check_concurrent, read_file_bytes }
import server/scenarios { run_command, start_command, write_file }
import ./helpers { header }
import ./machine { added, output_of, refused, started, with_bank, with_no_bank }
import ./samples

test "an extract is the same file as if nothing later had been imported" with scenarios {
  with_bank(samples.basic, () => {
    write_file("early.csv", samples.basic.lines()[..5].join("\n"))
    _ = output_of("import early early.csv", started("early"))
    expect output_of("extract bank --as-of 2024-02-28 -o a")
      == "extracted 1 series as of 2024-02-28\n"
    _ = output_of("extract early --as-of 2024-02-28 -o b")
    expect read_file_bytes("a") == read_file_bytes("b")
    expect output_of("show a") == output_of("show early")
    expect output_of("history a GDP 2023-Q4") == output_of("history early GDP 2023-Q4")
  })
}

test "an extract from before every release is empty" with scenarios {
  with_bank(samples.basic, () => {
    expect output_of("extract bank --as-of 2024-01-24 -o a")
      == "extracted 0 series as of 2024-01-24\n"
    expect output_of("show a --csv") == header
    expect output_of("list a").lines()[1..].join("\n") == "This databank is as of 2024-01-24."
    expect output_of("list a --csv").lines().size == 1
  })
}

test "an extract takes no later release, and answers for no later day" with scenarios {
  with_bank(samples.basic, () => {
    _ = output_of("extract bank --as-of 2024-07-05 -o a")
    expect run_command("import a july.csv")
      == refused("GDP: the release of 2024-07-25 is too late for a databank as of 2024-07-05")
    _ = output_of("import a jobs.csv", added("JOBS"))
    command = each("list a", "show a", "history a GDP 2024-Q1", "extract a -o b")
    expect run_command("{command} --as-of 2024-07-06")
      == refused("the databank is as of 2024-07-05, so it can't tell what was known on 2024-07-06")
    _ = output_of("{command} --as-of 2024-07-05")
  })
}

test "an empty extract answers for no later day either" with scenarios {
  with_bank(samples.basic, () => {
    _ = output_of("extract bank --as-of 2020-01-01 -o a")
    expect run_command("{each("list", "show")} a --as-of 2024-07-06")
      == refused("the databank is as of 2020-01-01, so it can't tell what was known on 2024-07-06")
  })
}

test "an extract never replaces a file" with scenarios {
  with_bank(samples.basic, () => {
    before = read_file_bytes("bank")
    expect run_command("extract bank --as-of 2024-02-28 -o bank")
      == refused("bank: it already exists")
    expect read_file_bytes("bank") == before
  })
}

test "importing again, or in another order, gives the same file" with scenarios {
  with_bank(samples.basic, () => {
    _ = output_of("import bank july.csv jobs.csv releases.csv", added("JOBS"))
    _ = output_of("import other jobs.csv july.csv", started("other"))
    _ = output_of("import other releases.csv")
    expect read_file_bytes("other") == read_file_bytes("bank")
  })
}

test "a mistyped databank or series gets a note" with scenarios {
  with_bank(samples.basic, () => {
    expect run_command("import ./bnak july.csv") == CommandResult {
      stdout: "imported 2 rows of 2 series\n",
      stderr: "vintage: note: started a new databank, ./bnak\n",
    }

    write_file("slip.csv", "{header}2024-03-28,gdp,2023-Q3,4.8,")
    expect run_command("import bank slip.csv july.csv jobs.csv") == CommandResult {
      stdout: "imported 4 rows of 4 series\n",
      stderr: "vintage: note: JOBS is a new series\nvintage: note: gdp is a new series\n",
    }

    expect output_of("import bank slip.csv") == "imported 1 row of 1 series\n"
  })
}

test "a withdrawal of nothing gets a warning, and hides a figure that's imported later"
    with scenarios {
  with_bank(samples.basic, () => {
    write_file("gone.csv", "{header}2024-08-01,JOBS,2024-06,withdrawn,\n")
    expect run_command("import bank gone.csv") == CommandResult {
      stdout: "imported 1 row of 1 series\n",
      stderr: added("JOBS")
        + "vintage: warning: JOBS: the release of 2024-08-01 withdraws 2024-06, which has no earlier figure\n",
    }

    _ = output_of("import bank jobs.csv")
    expect output_of("show bank JOBS --csv") == "{header}2024-08-01,JOBS,2024-06,withdrawn,\n"
  })
}

test "a release that only repeats a withdrawal gets no warning" with scenarios {
  // 2023-Q2 never had a figure, and 2023-Q3's has already been withdrawn.
  repeats = ["2024-05-30", "2024-06-27"].map(
    day => "{day},GDP,2023-Q2,withdrawn,\n{day},GDP,2023-Q3,withdrawn,\n"
  )
  with_bank(samples.basic, () => {
    write_file("repeats.csv", header + repeats.join(""))
    expect run_command("import bank repeats.csv") == CommandResult {
      stdout: "imported 4 rows of 1 series\n",
      stderr: "vintage: warning: GDP: the release of 2024-05-30 withdraws 2023-Q2, which has no earlier figure\n",
    }

    expect output_of("show bank --to 2023-Q3 --csv")
      == "{header}2024-05-30,GDP,2023-Q2,withdrawn,\n2024-04-25,GDP,2023-Q3,withdrawn,\n"
  })
}

test "a name in another case starts a series, and revises nothing" with scenarios {
  with_bank(samples.basic, () => {
    before = output_of("show bank --csv")
    write_file("slip.csv", "{header}2024-07-25,gdp,2023-Q4,4.8,")
    expect output_of("import bank slip.csv", added("gdp")) == "imported 1 row of 1 series\n"
    expect output_of("show bank --csv") == "{before}2024-07-25,gdp,2023-Q4,4.8,\n"
  })
}

test "a release isn't filed under a name that only looks like its series'" with scenarios {
  with_bank(samples.basic, () => {
    before = read_file_bytes("bank")
    write_file("pasted.csv", "{header}2024-08-01,GDP\u{200b},2023-Q4,{each("3.1", "withdrawn")},\n")
    expect run_command("import bank pasted.csv")
      == refused(`GDP\u{200b}: it looks just like GDP, but is spelled with other characters`)
    expect read_file_bytes("bank") == before
  })
}

table Space | mark: Str {
  plain     | " "
  no_break  | "\u{a0}"
  narrow    | "\u{202f}"
  doubled   | "  "
}

table Hidden  | mark: Str {
  nothing     | ""
  zero_width  | "\u{200b}"
  byte_order  | "\u{feff}"
  soft_hyphen | "\u{ad}"
  selector    | "\u{fe0f}"
}

// One way to write the name "PIB réel".
data Spelling { space: Space, is_composed: Bool, hidden: Hidden, hidden_at: u8 }

fn Spelling.name(self) -> Text {
  accented: List<Text> = if @is_composed { ["\u{e9}"] } else { ["e", "\u{301}"] }
  var parts: List<Text> = ["PIB", @space.mark, "r"] + accented + ["el"]
  parts.insert(Int(@hidden_at) % (parts.size + 1), @hidden.mark)
  parts.join("")
}

test "however a name is spelled, a withdrawal either hides the figure or is refused" (
  first: Spelling,
  other: Spelling?,
  is_one_import: Bool,
) with scenarios {
  second = other else first
  with_no_bank(() => {
    write_file("figure.csv", "{header}2024-07-01,{first.name()},2024-06,1.0,\n")
    write_file("gone.csv", "{header}2024-08-01,{second.name()},2024-06,withdrawn,\n")
    if not is_one_import { _ = output_of("import bank figure.csv", started("bank")) }
    before = read_file_bytes("bank")
    outcome = run_command("import bank gone.csv{if is_one_import { " figure.csv" } else { "" }}")
    if first.name() == second.name() {
      expect outcome.exit_code == 0
      expect outcome.stderr == if is_one_import { started("bank") } else { "" }
      expect output_of("show bank --csv").lines() is [_, row] and row.ends_with(",withdrawn,")
    } else {
      expect outcome.exit_code == 1 and outcome.stderr.contains("it looks just like")
      expect read_file_bytes("bank") == before
    }
  })
}

test "names that a reader can tell apart are different series" with scenarios {
  names = ["PIB réel", "PIB reel", "PIBréel", "pib réel", "M1", "Ml", "M2", "M²"]
  with_bank(samples.basic, () => {
    write_file("all.csv", header + names.map(name => "2024-07-01,{name},2024-06,1,\n").join(""))
    notes = names.sorted().map(name => added(name)).join("")
    expect output_of("import bank all.csv", notes) == "imported 8 rows of 8 series\n"
  })
}

test "a refused import stores none of its files" with scenarios {
  (row, message) = each(
    (
      "2024-02-28,GDP,2023-Q3,4.9,",
      "GDP: the release of 2024-02-28 already has 2023-Q3 as 4.90, so it can't be 4.9",
    ),
    ("2024-08-01,GDP,2024-07,1.0,", "GDP: it's quarterly, but the import is monthly"),
    (
      "2024-08-01,CPI,2024-07,111.0,",
      "CPI: some of its figures would have a base year, and others none",
    ),
    ("2024-08-01,CPI", "bad.csv: a row has a different number of cells than the header, on line 2"),
  )
  with_bank(samples.basic, () => {
    before = read_file_bytes("bank")
    write_file("bad.csv", "{header}{row}\n")
    expect run_command("import bank jobs.csv bad.csv") == refused(message)
    expect read_file_bytes("bank") == before
  })
}

test "ditto marks that would swallow a withdrawal are refused" with scenarios {
  rows: List<Text> = [
    "released,series,period,value,base,note\n",
    "2024-01-25,GDP,2023-Q3,4.9,,provisional\n",
    "2024-01-25,GDP,2023-Q4,3.3,,\"\n",
    "2024-02-28,GDP,2023-Q4,withdrawn,,\"\n",
  ]
  with_no_bank(() => {
    write_file("ditto.csv", rows.join(""))
    expect run_command("import all.bank jobs.csv ditto.csv")
      == refused("ditto.csv: line 3: a quote begins a cell that spans lines")
    expect read_file_bytes("all.bank") is none
  })
}

test "a note may hold a comma or a ditto mark, if it's quoted" with scenarios {
  rows: List<Text> = [
    "released,series,period,value,base,note",
    "2024-01-25,GDP,2023-Q3,4.9,,\"provisional, rounded\"",
    "2024-01-25,GDP,2023-Q4,3.3,,\"\"\"\"",
    "2024-02-28,GDP,2023-Q4,withdrawn,,in error",
  ]
  with_no_bank(() => {
    write_file("notes.csv", rows.join("\n"))
    expect output_of("import bank notes.csv", started("bank")) == "imported 3 rows of 1 series\n"
    expect output_of("show bank --csv")
      == "{header}2024-01-25,GDP,2023-Q3,4.9,\n2024-02-28,GDP,2023-Q4,withdrawn,\n"
  })
}

test "a file that's cut inside its last value or name is refused" with scenarios {
  (heading, rows) = each(
    (
      "released,series,period,base,value",
      "2024-01-11,CPI,2023-11,2015,101.2\n2024-01-11,CPI,2023-12,2015,10",
    ),
    ("released,period,value,base,series", "\n2024-02-13,2024-01,101.9,2015,CP"),
  )
  with_bank(samples.basic, () => {
    before = read_file_bytes("bank")
    write_file("cut.csv", "{heading}\n{rows}")
    expect run_command("import bank jobs.csv cut.csv")
      == refused("cut.csv: line 3: the file may be cut short, or else needs a line ending")
    expect read_file_bytes("bank") == before
  })
}

test "a file whose last value has its line ending is taken, beside one with other columns"
    with scenarios {
  with_no_bank(() => {
    write_file(
      "whole.csv",
      """
        released,series,period,base,value
        2024-01-11,CPI,2023-11,2015,101.2
        2024-01-11,CPI,2023-12,2015,101.5

        """,
    )
    expect output_of("import bank whole.csv jobs.csv", started("bank"))
      == "imported 3 rows of 2 series\n"
    expect output_of("show bank --csv") == """
      released,series,period,value,base
      2024-01-11,CPI,2023-11,101.2,2015
      2024-01-11,CPI,2023-12,101.5,2015
      2024-07-05,JOBS,2024-06,206,

      """
  })
}

test "a file that's missing, damaged or no databank is refused and left alone" with scenarios {
  with_bank(samples.basic, () => {
    expect run_command("list nothing") == refused("nothing: no such file or folder")
    expect run_command("import july.csv jobs.csv") == refused("july.csv: it isn't a databank")
    var damaged = read_file_bytes("bank") else panic("it was imported")
    damaged[damaged.size - 1] ^= 1
    write_file("bank", damaged)
    expect run_command("import bank jobs.csv") == refused("bank: the databank is damaged")
    expect read_file_bytes("bank") == damaged
  })
}

test "every command refuses a damaged databank, and prints and writes nothing" with scenarios {
  with_bank(samples.basic, () => {
    whole = read_file_bytes("bank") else panic("it was imported")
    for (contents, reason) in [
      // This is in GDP, so a command that asks only for CPI has to notice it too.
      (whole.replace("3.45", "3.46"), "the databank is damaged"),
      (copy whole[..whole.size - 1], "the databank is damaged"),
      (whole + whole, "the databank is damaged"),
      (List.filled(whole.size, u8(0)), "it isn't a databank"),
      (List<u8>(), "it isn't a databank"),
    ] {
      write_file("bank", contents)
      for command in [
        "import bank jobs.csv",
        "list bank",
        "show bank CPI",
        "history bank CPI 2024-03",
        "revisions bank CPI",
        "extract bank --as-of 2020-01-01 -o a",
      ] {
        expect run_command(command) == refused("bank: {reason}")
        expect read_file_bytes("bank") == contents and read_file_bytes("a") is none
      }
    }
  })
}

// A round trip would still pass if the reader and the writer both changed.
test "a file of the format's first version is still read" with scenarios {
  hex = """
    56494e5441474501ba8d33311a0000000000000082530e50e5197e4da202df30fcfa434350491840
    43474450185d82b23362c3c05a2ba2022b0809f7196f4da1027c53c090c2ac3c19df076145313331
    2e3019e25e19794da1027c53c090c2ac3c19df0761453133312e3419e25e82b23362c3c0f9a3a302
    2b0809f719234da1027c53c090c2ac3ce06244342e393043332e33199e1f19454da1027c53c090c2
    ac3ce06143332e32199f1f197e4da2027c53c090c1549301199e1fc2ac3ce06243332e3443312e36
    199f1f
    """
  with_no_bank(() => {
    write_file("old", codec.from_hex(hex.replace("\n", "")) else panic("that's hex"))
    expect output_of("show old --csv") == """
      released,series,period,value,base
      2024-04-20,CPI,2024-03,131.4,2015
      2024-04-25,GDP,2023-Q3,withdrawn,
      2024-04-25,GDP,2023-Q4,3.4,
      2024-04-25,GDP,2024-Q1,1.6,

      """
  })
}

test "a file that has two names that look alike is still read, but neither takes more rows"
    with scenarios {
  hex = """
    56494e5441474501289ad03e170000000000000082530e50e5e0a202df30fcfa414118214441e280
    8b182182b23362c3c05a2ba1022b0809f719c14da1027c53c090c2ac3ce061413119e55e82b23362
    c3c05a2ba1022b0809f719e04da1027c53c090c2ac3ce061413219e55e
    """
  with_no_bank(() => {
    write_file("old", codec.from_hex(hex.replace("\n", "")) else panic("that's hex"))
    expect output_of("show old --csv")
      == "{header}2024-07-01,A,2024-06,1,\n2024-08-01,A\u{200b},2024-06,2,\n"
    _ = output_of("import old jobs.csv", added("JOBS"))
    write_file("more.csv", "{header}2024-09-01,A,2024-06,3,\n")
    expect run_command("import old more.csv")
      == refused(`A: it looks just like A\u{200b}, but is spelled with other characters`)
  })
}

test "whatever fails, an import happens completely or not at all" with scenarios {
  with_bank(samples.basic, () => check_all_or_nothing("import bank july.csv jobs.csv", reads: [
    "list bank",
  ]))
}

test "whatever fails, a first import leaves a whole databank or none" with scenarios {
  with_no_bank(() => check_all_or_nothing("import new july.csv jobs.csv", reads: ["show new"]))
}

test "whatever fails, an extract is whole or isn't there" with scenarios {
  with_bank(
    samples.basic,
    () => check_all_or_nothing("extract bank --as-of 2024-05-01 -o a", reads: ["list a"]),
  )
}

table Concurrent | arguments: Str {
  import_july    | "import bank july.csv"
  import_jobs    | "import bank jobs.csv"
  extract        | "extract bank --as-of 2024-12-31 -o a"
  list           | "list bank"
}

test "two commands at once act as if one ran after the other" (
  first: Concurrent,
  second: Concurrent,
) with scenarios {
  with_bank(samples.basic, () => check_concurrent(first.arguments, second.arguments))
}

test "two commands that compete for a new file or a figure act as if one came first"
    with scenarios {
  (first, second) = each(
    ("import new july.csv", "import new jobs.csv"),
    ("import bank jobs.csv", "import bank rival.csv"),
    ("extract bank --as-of 2024-02-28 -o a", "extract bank --as-of 2024-12-31 -o a"),
    ("extract bank --as-of 2024-02-28 -o a", "import a july.csv"),
    ("import a july.csv", "extract bank --as-of 2024-02-28 -o a"),
  )
  with_bank(samples.basic, () => {
    write_file("rival.csv", "{header}2024-07-05,JOBS,2024-06,207,\n")
    check_concurrent(first, second)
  })
}

test "a reader that goes away ends the tool with 141" with scenarios {
  with_bank(samples.basic, () => {
    process = start_command("list bank")
    process.close_output()
    expect process.wait_for_exit(1m) == 141
  })
}
