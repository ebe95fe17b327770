// `--growth`.
import server/scenarios { run_command }
import /src/growth { Kind }
import /src/machine { is_wrong_command_line, output_of, refused, with_bank }
import /src/samples

test "a rate is revised by either of its figures, and across a rebasing" with scenarios {
  with_bank(samples.for_rates, () => {
    expect output_of("history bank GDP 2023-Q4 --growth period --csv") == """
      released,growth,revision
      2024-01-25,1.00,
      2024-02-28,0.80,-0.20
      2024-04-25,1.25,0.45

      """
  })
}

test "a rate's history has no revision to or from a word" with scenarios {
  with_bank(samples.for_rates, () => {
    expect output_of("history bank GDP 2023-Q4 --growth year --csv")
      == "released,growth,revision\n2024-01-25,3.06,\n2024-04-25,break,\n"
    expect output_of("history bank GDP 2024-Q1 --growth period") == """
      released       growth  revision
      2024-04-25       0.49
      2024-05-30  withdrawn
      2024-06-27       0.25

      """
  })
}

test "a rate's history needs both periods, and bridges no gap" with scenarios {
  with_bank(samples.for_rates, () => {
    expect run_command("history bank GDP 2023-Q3 --growth {each(Kind.all).name}")
      == refused("GDP has no growth rate for 2023-Q3")
    expect run_command("history bank GDP 2024-Q1 --growth period --as-of 2024-04-24")
      == refused("GDP has no growth rate for 2024-Q1 as of 2024-04-24")
    expect run_command("history bank GDP 2024-01 --growth period")
      == refused("GDP is quarterly, so it has no period 2024-01")
    expect is_wrong_command_line("history bank GDP 2023-Q4 --growth monthly")
  })
}

test "show prints the last row of each rate's history" with scenarios {
  with_bank(samples.for_rates, () => {
    expect output_of("show bank --growth period --as-of 2024-05-30") == """
      released    series  period      growth
      2024-04-25  GDP     2023-Q4       1.25
      2024-05-30  GDP     2024-Q1  withdrawn
      2024-03-10  NET     2024-02       0.12
      2024-04-10  NET     2024-03       0.00
      2024-05-10  NET     2024-04  undefined

      """

    // The release of March gave 101.0 another digit, which left the rate as it was.
    expect output_of("show bank GDP --growth period --as-of 2024-03-28 --csv")
      == "released,series,period,growth\n2024-02-28,GDP,2023-Q4,0.80\n"
  })
}

test "a rate may use an earlier period that's outside the range" with scenarios {
  with_bank(samples.for_rates, () => {
    expect output_of("show bank --growth period --from 2024-02 --to 2024-02 --csv")
      == "released,series,period,growth\n2024-03-10,NET,2024-02,0.12\n"
    expect output_of("show bank NET --growth year") == "released  series  period  growth\n"
  })
}

test "the revisions of rates have no base, and a word leaves its period with no total"
    with scenarios {
  with_bank(samples.for_rates, () => {
    expect output_of("revisions bank --growth period --to 2024-03 --csv") == """
      series,base,measure,count,mean,mean_abs,median_abs,largest,largest_in
      GDP,,step,2,0.1250,0.3250,0.3250,0.45,2023-Q4
      GDP,,total,1,0.2500,0.2500,0.2500,0.25,2023-Q4
      NET,,total,2,0.0000,0.0000,0.0000,0.00,2024-02

      """

    // 2023-Q4's only rate is followed by a break.
    expect output_of("revisions bank --growth year --csv").lines().size == 1
  })
}
