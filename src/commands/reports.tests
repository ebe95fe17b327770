// What `list`, `show`, `history` and `revisions` print of figures, in full and as of a day.
import server/scenarios { read_file, run_command, write_file }
import /src/helpers { header }
import /src/machine { output_of, refused, started, with_bank, with_no_bank }
import /src/samples

test "list prints the directory" with scenarios {
  with_bank(samples.basic, () => {
    expect output_of("list bank") == """
      series  frequency  from     to       releases  first_release  last_release
      CPI     monthly    2024-02  2024-03         4  2024-04-10     2024-06-12
      GDP     quarterly  2023-Q3  2024-Q1         3  2024-01-25     2024-04-25

      """
    expect output_of("list bank --csv").lines()[1]
      == "CPI,monthly,2024-02,2024-03,4,2024-04-10,2024-06-12"
  })
}

test "show prints what stood at the end of a day" with scenarios {
  with_bank(samples.basic, () => {
    expect output_of("show bank --as-of 2024-02-27 --csv")
      == "{header}2024-01-25,GDP,2023-Q3,4.90,\n2024-01-25,GDP,2023-Q4,3.3,\n"
    expect output_of("show bank GDP --as-of 2024-02-28 --csv")
      == "{header}2024-01-25,GDP,2023-Q3,4.90,\n2024-02-28,GDP,2023-Q4,3.2,\n"
    expect output_of("show bank") == """
      released    series  period       value  base
      2024-04-10  CPI     2024-02      130.0  2015
      2024-06-12  CPI     2024-03      109.3  2020
      2024-04-25  GDP     2023-Q3  withdrawn
      2024-04-25  GDP     2023-Q4       3.45
      2024-04-25  GDP     2024-Q1       -0.0

      """
  })
}

test "a figure keeps its digits through an import, an extract and each report" with scenarios {
  digits = each("+007.10", "-0.000", "+.3", "00", "9007199254740993", "-1.{"0".repeat(400)}10")
  with_no_bank(() => {
    rows = "{header}2024-07-05,\"Jobs, \"\"net\"\"\",2024-06,{digits},0015\n"
    write_file("odd.csv", "{rows}2024-07-05,X,2024-06,{digits},\n")
    _ = output_of("import odd odd.csv", started("odd"))
    _ = output_of("extract odd --as-of 2024-07-05 -o a")
    expect output_of("show a --csv") == read_file("odd.csv")
    expect output_of("show a X").lines()[1].words().last() == digits
    expect output_of("history a X 2024-06 --csv").lines()[1] == "2024-07-05,{digits},,,first"
  })
}

test "a release is known from its own day, across months and years and at the calendar's ends"
    with scenarios {
  days = [
    "0001-01-01", "1969-12-31", "1970-01-01", "2024-02-29", "2024-03-01", "9999-12-30",
    "9999-12-31",
  ]
  rows = List.filled_by(days.size, i => "{days[i]},X,2024-06,{i},\n")
  with_no_bank(() => {
    write_file("far.csv", header + rows.reversed().join(""))
    _ = output_of("import far far.csv", started("far"))
    for i, day in days {
      expect output_of("show far --as-of {day} --csv") == header + rows[i]
      _ = output_of("extract far --as-of {day} -o {day}")
      expect output_of("show {day} --csv") == header + rows[i]
    }
  })
}

test "a series isn't there before its first release" with scenarios {
  with_bank(samples.basic, () => {
    expect not output_of("list bank --as-of 2024-04-09").contains("CPI")
    expect run_command("show bank CPI --as-of 2024-04-09")
      == refused("there's no series CPI as of 2024-04-09")
    expect run_command("show bank GDP gdp") == refused("there's no series gdp")
  })
}

test "history measures no revision across a rebasing" with scenarios {
  with_bank(samples.basic, () => {
    expect output_of("history bank CPI 2024-03") == """
      released    value  base  revision  event
      2024-04-10  131.0  2015            first
      2024-04-20  131.4  2015       0.4  revised
      2024-05-15  109.5  2020            rebased
      2024-06-12  109.3  2020      -0.2  revised

      """
    expect output_of("history bank CPI 2024-03 --as-of 2024-04-19 --csv")
      == "released,value,base,revision,event\n2024-04-10,131.0,2015,,first\n"
  })
}

test "history measures no revision across a withdrawal" with scenarios {
  with_bank(samples.basic, () => {
    write_file("again.csv", "{header}2024-08-01,GDP,2023-Q3,4.4,\n")
    _ = output_of("import bank again.csv")
    expect output_of("history bank GDP 2023-Q3") == """
      released        value  base  revision  event
      2024-01-25       4.90                  first
      2024-04-25  withdrawn                  withdrawn
      2024-08-01        4.4                  reinstated

      """
  })
}

test "history needs a period that had been released" with scenarios {
  with_bank(samples.basic, () => {
    expect run_command("history bank GDP 2024-Q1 --as-of 2024-04-24")
      == refused("GDP has no figure for 2024-Q1 as of 2024-04-24")
    expect run_command("history bank GDP 2024-01")
      == refused("GDP is quarterly, so it has no period 2024-01")
    expect run_command("history bank GDP 2024").exit_code == 2
  })
}

test "revisions are measured for each series and base" with scenarios {
  with_bank(samples.basic, () => {
    expect output_of("revisions bank") == """
      series  base  measure  count    mean  mean_abs  median_abs  largest  largest_in
      CPI     2015  step         1   0.400     0.400       0.400      0.4  2024-03
      CPI     2015  total        2   0.200     0.200       0.200      0.4  2024-03
      CPI     2020  step         1  -0.200     0.200       0.200     -0.2  2024-03
      GDP           step         2  0.0750    0.1750      0.1750     0.25  2023-Q4
      GDP           total        2  0.0750    0.0750      0.0750     0.15  2023-Q4

      """
    expect output_of("revisions bank GDP --as-of 2024-02-28 --csv").lines()[1]
      == "GDP,,step,1,-0.100,0.100,0.100,-0.1,2023-Q4"
  })
}
