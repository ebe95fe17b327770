// `show --since`.
import server/scenarios { run_command, write_file }
import /src/helpers { header }
import /src/machine { is_wrong_command_line, output_of, refused, with_bank }
import /src/samples

const since_header = "released,series,period,value,base,revision\n"

test "--since prints the figures that stand differently, and by how much" with scenarios {
  with_bank(samples.for_since, () => {
    expect output_of("show bank --since 2024-01-25 --csv") == """
      released,series,period,value,base,revision
      2024-03-28,GDP,2023-Q4,100.75,2015,-0.25
      2024-04-25,GDP,2024-Q1,101.5,2015,
      2024-02-09,JOBS,2023-10,4.00,,0.00
      2024-02-09,JOBS,2023-11,withdrawn,,
      2024-03-08,JOBS,2023-12,4.4,,0.2

      """
    expect output_of("show bank --since 2024-02-28 --as-of 2024-03-28") == """
      released    series  period    value  base  revision
      2024-03-28  GDP     2023-Q3   100.0  2015      -0.2
      2024-03-28  GDP     2023-Q4  100.75  2015     -0.55
      2024-03-08  JOBS    2023-12     4.4

      """
    expect output_of("show bank --since 2024-02-28 --as-of 2024-02-28 --csv") == since_header
    expect output_of("show bank --since 9999-12-31 --csv") == since_header
  })
}

test "--since compares rates as they're printed" with scenarios {
  with_bank(samples.for_since, () => {
    expect output_of("show bank --since 2024-01-25 --growth period --csv") == """
      released,series,period,growth,revision
      2024-03-28,GDP,2023-Q4,0.75,-0.25
      2024-04-25,GDP,2024-Q1,0.74,
      2024-02-09,JOBS,2023-11,withdrawn,
      2024-02-09,JOBS,2023-12,withdrawn,

      """
  })
}

test "a series that was first released after the --since day is all new" with scenarios {
  with_bank(samples.for_since, () => {
    expect output_of("show bank GDP --since 2024-01-24 --to 2023-Q3 --csv") == """
      released,series,period,value,base,revision
      2024-01-25,GDP,2023-Q2,99.0,2015,
      2024-03-28,GDP,2023-Q3,100.0,2015,

      """
    expect run_command("show bank GDP --since 2024-01-10 --as-of 2024-01-24")
      == refused("there's no series GDP as of 2024-01-24")
  })
}

test "--since measures a rate's revision across a rebasing, but not a figure's" with scenarios {
  with_bank(samples.for_rates, () => {
    expect output_of("show bank GDP --since 2024-03-28 --to 2023-Q4 --csv")
      == "{since_header}2024-04-25,GDP,2023-Q3,80.0,2020,\n2024-04-25,GDP,2023-Q4,81.0,2020,\n"
    expect output_of("show bank GDP --since 2024-03-28 --growth period") == """
      released    series  period   growth  revision
      2024-04-25  GDP     2023-Q4    1.25      0.45
      2024-06-27  GDP     2024-Q1    0.25

      """

    write_file("same.csv", "{header}2024-07-25,GDP,2022-Q4,98.0,2020\n")
    _ = output_of("import bank same.csv")
    expect output_of("show bank --since 2024-07-24 --csv")
      == "{since_header}2024-07-25,GDP,2022-Q4,98.0,2020,\n"
  })
}

test "--since has a row where one word replaced another, and none where a word stayed"
    with scenarios {
  with_bank(samples.for_rates, () => {
    write_file(
      "words.csv",
      "{header}2024-07-25,GDP,2022-Q4,withdrawn,\n2024-07-25,NET,2024-04,-6,\n",
    )
    _ = output_of("import bank words.csv")
    heading = "released,series,period,growth,revision\n"
    expect output_of("show bank --since 2024-07-24 --growth year --csv")
      == "{heading}2024-07-25,GDP,2023-Q4,withdrawn,\n"
    expect output_of("show bank --since 2024-07-24 --growth period --csv") == heading
  })
}

test "--since takes a date up to the --as-of day, only for show and without --nth" with scenarios {
  with_bank(samples.for_since, () => {
    bank = each("bank", "missing")
    for options in [
      "2024-02-29 --as-of 2024-02-28",
      "2024-01-25 --nth 1",
      "2024-02-30",
      "2024-02",
    ] {
      expect is_wrong_command_line("show {bank} --since {options}")
    }

    for command in ["list {bank}", "revisions {bank}", "history {bank} GDP 2023-Q4"] {
      expect is_wrong_command_line("{command} --since 2024-01-25")
    }
  })
}

test "an extract refuses a --since day after its own, even if it's empty" with scenarios {
  day = each("2024-02-28", "2020-01-01")
  show = each("show a", "show a --growth period")
  with_bank(samples.for_since, () => {
    _ = output_of("extract bank --as-of {day} -o a")
    expect output_of("{show} --since {day}").lines().size == 1
    expect run_command("{show} --since 2024-02-29")
      == refused("the databank is as of {day}, so it can't tell what was known on 2024-02-29")
    expect is_wrong_command_line("{show} --since 2024-03-01 --as-of 2024-02-29")
  })
}
