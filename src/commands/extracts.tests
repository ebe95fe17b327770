// What an extract holds, and what it refuses.
import server/scenarios { read_file_bytes, run_command, write_file }
import /src/helpers { header }
import /src/machine { added, output_of, refused, started, with_bank }
import /src/samples

test "an extract is the same file as if nothing later had been imported" with scenarios {
  with_bank(samples.basic, () => {
    write_file("early.csv", samples.basic.lines()[..5].join("\n"))
    _ = output_of("import early early.csv", started("early"))
    expect output_of("extract bank --as-of 2024-02-28 -o a")
      == "extracted 1 series as of 2024-02-28\n"
    _ = output_of("extract early --as-of 2024-02-28 -o b")
    expect read_file_bytes("a") == read_file_bytes("b")
    expect output_of("show a") == output_of("show early")
    expect output_of("history a GDP 2023-Q4") == output_of("history early GDP 2023-Q4")
  })
}

test "an extract from before every release is empty" with scenarios {
  with_bank(samples.basic, () => {
    expect output_of("extract bank --as-of 2024-01-24 -o a")
      == "extracted 0 series as of 2024-01-24\n"
    expect output_of("show a --csv") == header
    expect output_of("list a").lines()[1..].join("\n") == "This databank is as of 2024-01-24."
    expect output_of("list a --csv").lines().size == 1
  })
}

test "an extract takes no later release, and answers for no later day" with scenarios {
  with_bank(samples.basic, () => {
    _ = output_of("extract bank --as-of 2024-07-05 -o a")
    expect run_command("import a july.csv")
      == refused("GDP: the release of 2024-07-25 is too late for a databank as of 2024-07-05")
    _ = output_of("import a jobs.csv", added("JOBS"))
    command = each("list a", "show a", "history a GDP 2024-Q1", "extract a -o b")
    expect run_command("{command} --as-of 2024-07-06")
      == refused("the databank is as of 2024-07-05, so it can't tell what was known on 2024-07-06")
    _ = output_of("{command} --as-of 2024-07-05")
  })
}

test "an empty extract answers for no later day either" with scenarios {
  with_bank(samples.basic, () => {
    _ = output_of("extract bank --as-of 2020-01-01 -o a")
    expect run_command("{each("list", "show")} a --as-of 2024-07-06")
      == refused("the databank is as of 2020-01-01, so it can't tell what was known on 2024-07-06")
  })
}

test "an extract never replaces a file" with scenarios {
  with_bank(samples.basic, () => {
    before = read_file_bytes("bank")
    expect run_command("extract bank --as-of 2024-02-28 -o bank")
      == refused("bank: it already exists")
    expect read_file_bytes("bank") == before
  })
}
