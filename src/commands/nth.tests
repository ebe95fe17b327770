// `show --nth`.
import server/scenarios { run_command, write_file }
import /src/helpers { header }
import /src/machine { is_wrong_command_line, output_of, with_bank, with_no_bank }
import /src/samples

test "a release counts toward the Nth even if it repeats or omits the period" with scenarios {
  with_bank(samples.for_rates, () => {
    expect output_of("show bank --nth 2 --csv") == """
      released,series,period,value,base
      2024-02-28,GDP,2022-Q4,98.0,2015
      2024-02-28,GDP,2023-Q3,100.2,2015
      2024-02-28,GDP,2023-Q4,101.0,2015
      2024-05-30,GDP,2024-Q1,withdrawn,
      2024-04-10,NET,2024-01,800,
      2024-04-10,NET,2024-02,801,
      2024-05-10,NET,2024-03,800.99,

      """
    expect output_of("show bank NET --nth 3 --csv")
      == "{header}2024-05-10,NET,2024-01,800,\n2024-05-10,NET,2024-02,801,\n"
  })
}

test "the options combine" with scenarios {
  with_bank(samples.for_rates, () => {
    expect output_of("show bank --nth 1 --growth annualized --from 2023-11 --to 2024-Q1 --csv")
      == """
        released,series,period,growth
        2024-04-25,GDP,2024-Q1,1.99
        2024-03-10,NET,2024-02,1.51
        2024-04-10,NET,2024-03,-0.01

        """
  })
}

test "the count starts at a period's first figure, whatever else had been listed" with scenarios {
  rows: List<Text> = [
    "2024-07-01,X,2024-06,withdrawn,",
    "2024-07-02,X,2024-06,11,",
    "2024-07-03,X,2024-05,10,",
  ]
  with_no_bank(() => {
    write_file("late.csv", header + rows.join("\n"))
    expect run_command("import late late.csv").exit_code == 0
    expect output_of("show late --nth 1 --csv") == "{header}{rows[2]}\n{rows[1]}\n"
    expect output_of("show late --nth 1 --csv --as-of 2024-07-01") == header

    // June had no rate after its first release, since May came later.
    heading = "released,series,period,growth\n"
    expect output_of("show late --nth 1 --growth period --csv") == heading
    expect output_of("show late --nth 2 --growth period --csv")
      == "{heading}2024-07-03,X,2024-06,10.00\n"
  })
}

test "N is any whole number from 1 up, and only for show" with scenarios {
  with_bank(samples.for_rates, () => {
    for nth in ["7", "9223372036854775807", "99999999999999999999"] {
      expect output_of("show bank --nth {nth} --csv") == header
    }

    for nth in ["0", "-1", "1.5", "1e1", "first", ""] {
      expect is_wrong_command_line("show bank --nth={nth}")
    }

    expect is_wrong_command_line("revisions bank --nth 1")
    expect is_wrong_command_line("history bank GDP 2023-Q4 --nth 1")
  })
}
