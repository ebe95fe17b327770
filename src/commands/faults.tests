// Kills, power cuts, failing disks, closed pipes, and commands that run at the same time.
import server/scenarios { check_all_or_nothing, check_concurrent, start_command, write_file }
import /src/helpers { header }
import /src/machine { with_bank, with_no_bank }
import /src/samples

test "whatever fails, an import happens completely or not at all" with scenarios {
  with_bank(samples.basic, () => check_all_or_nothing("import bank july.csv jobs.csv", reads: [
    "list bank",
  ]))
}

test "whatever fails, a first import leaves a whole databank or none" with scenarios {
  with_no_bank(() => check_all_or_nothing("import new july.csv jobs.csv", reads: ["show new"]))
}

test "whatever fails, an extract is whole or isn't there" with scenarios {
  with_bank(
    samples.basic,
    () => check_all_or_nothing("extract bank --as-of 2024-05-01 -o a", reads: ["list a"]),
  )
}

table Concurrent | arguments: Str {
  import_july    | "import bank july.csv"
  import_jobs    | "import bank jobs.csv"
  extract        | "extract bank --as-of 2024-12-31 -o a"
  list           | "list bank"
}

test "two commands at once act as if one ran after the other" (
  first: Concurrent,
  second: Concurrent,
) with scenarios {
  with_bank(samples.basic, () => check_concurrent(first.arguments, second.arguments))
}

test "two commands that compete for a new file or a figure act as if one came first"
    with scenarios {
  (first, second) = each(
    ("import new july.csv", "import new jobs.csv"),
    ("import bank jobs.csv", "import bank rival.csv"),
    ("extract bank --as-of 2024-02-28 -o a", "extract bank --as-of 2024-12-31 -o a"),
    ("extract bank --as-of 2024-02-28 -o a", "import a july.csv"),
    ("import a july.csv", "extract bank --as-of 2024-02-28 -o a"),
  )
  with_bank(samples.basic, () => {
    write_file("rival.csv", "{header}2024-07-05,JOBS,2024-06,207,\n")
    check_concurrent(first, second)
  })
}

test "a reader that goes away ends the tool with 141" with scenarios {
  with_bank(samples.basic, () => {
    process = start_command("list bank")
    process.close_output()
    expect process.wait_for_exit(1m) == 141
  })
}
