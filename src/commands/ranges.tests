// `--from` and `--to`.
import server/scenarios
import /src/helpers { header }
import /src/machine { is_wrong_command_line, output_of, with_bank }
import /src/samples

test "a range keeps the periods that lie wholly in it, at either frequency" with scenarios {
  (range, periods) = each(
    ("--from 2023-11", "2024-Q1 2024-01 2024-02 2024-03 2024-04"),
    ("--to 2024-02", "2022-Q4 2023-Q3 2023-Q4 2024-01 2024-02"),
    ("--from 2024-Q1 --to 2024-Q1", "2024-Q1 2024-01 2024-02 2024-03"),
    ("--from 2023-10 --to 2023-12", "2023-Q4"),
    ("--from 2024-03 --to 2024-Q1", "2024-03"),
    ("--from 2024-Q1 --to 2024-01", "2024-01"),
  )
  with_bank(samples.for_rates, () => {
    rows =
      output_of("show bank {range} --csv").lines()[1..].map(row => copy row.split(',').list()[2])
    expect rows.join(" ") == periods
  })
}

test "revisions are measured only in the range" with scenarios {
  with_bank(samples.for_rates, () => {
    expect output_of("revisions bank GDP --from 2023-Q1 --to 2023-11") == """
      series  base  measure  count   mean  mean_abs  median_abs  largest  largest_in
      GDP     2015  step         1  0.200     0.200       0.200      0.2  2023-Q3
      GDP     2015  total        1  0.200     0.200       0.200      0.2  2023-Q3

      """
  })
}

test "a range with nothing in it leaves just the headings" with scenarios {
  with_bank(samples.for_rates, () => {
    expect output_of("show bank GDP --from 9999-12 --csv") == header
    expect output_of("revisions bank --to 0000-01")
      == "series  base  measure  count  mean  mean_abs  median_abs  largest  largest_in\n"
  })
}

test "a bad period, or a range that ends before it starts, is a wrong command line" with scenarios {
  range = each(
    "--from 2024-Q2 --to 2024-03",
    "--from 2024-04 --to 2024-Q1",
    "--from 2024",
    "--to 2024-13",
  )
  with_bank(samples.for_rates, () => {
    expect is_wrong_command_line("{each("show", "revisions")} {each("bank", "missing")} {range}")
  })
}
