// Follows one figure through each command, as it's revised, rebased, withdrawn and reinstated.
import server/scenarios { read_file_bytes, run_command, write_file }
import /src/helpers { header }
import /src/machine { output_of, refused, with_bank }

const prices = """
  released,series,period,value,base
  2024-06-12,CPI,2024-03,109.3,2020
  2024-04-10,CPI,2024-02,+130.0,2015
  2024-04-10,CPI,2024-03,131.0,2015
  2024-04-20,CPI,2024-02,129.6,2015
  2024-04-20,CPI,2024-03,131.40,2015
  2024-05-15,CPI,2024-03,109.5,2020
  2024-07-11,CPI,2024-03,withdrawn,
  2024-08-14,CPI,2024-03,109.4,2020
  2024-07-25,GDP,2024-Q2,2.8,
  """

test "the reports have every kind of event, and nothing of an import that clashed" with scenarios {
  with_bank(prices, () => {
    before = read_file_bytes("bank")
    write_file(
      "clash.csv",
      "{header}2024-09-11,CPI,2024-03,109.6,2020\n2024-04-20,CPI,2024-03,131.4,2015\n",
    )
    expect run_command("import bank clash.csv") == refused(
      "CPI: the release of 2024-04-20 already has 2024-03 as 131.40 (base 2015), "
        + "so it can't be 131.4 (base 2015)"
    )
    expect output_of("history bank CPI 2024-03 --csv") == """
      released,value,base,revision,event
      2024-04-10,131.0,2015,,first
      2024-04-20,131.40,2015,0.40,revised
      2024-05-15,109.5,2020,,rebased
      2024-06-12,109.3,2020,-0.2,revised
      2024-07-11,withdrawn,,,withdrawn
      2024-08-14,109.4,2020,,reinstated

      """
    expect output_of("revisions bank --csv") == """
      series,base,measure,count,mean,mean_abs,median_abs,largest,largest_in
      CPI,2015,step,2,0.0000,0.4000,0.4000,-0.4,2024-02
      CPI,2015,total,1,-0.400,0.400,0.400,-0.4,2024-02
      CPI,2020,step,1,-0.200,0.200,0.200,-0.2,2024-03
      GDP,,total,1,0.000,0.000,0.000,0.0,2024-Q2

      """
    expect read_file_bytes("bank") == before
  })
}

test "an extract for the withdrawal's day is neither replaced nor given a later release"
    with scenarios {
  with_bank(prices, () => {
    before = read_file_bytes("bank")
    expect output_of("extract bank --as-of 2024-07-11 --out july")
      == "extracted 1 series as of 2024-07-11\n"
    extracted = read_file_bytes("july")
    expect run_command("extract bank --as-of 2024-08-14 -o july")
      == refused("july: it already exists")
    write_file("late.csv", "{header}2024-07-12,CPI,2024-04,110.0,2020\n")
    expect run_command("import july late.csv")
      == refused("CPI: the release of 2024-07-12 is too late for a databank as of 2024-07-11")
    expect output_of("list july") == """
      series  frequency  from     to       releases  first_release  last_release
      CPI     monthly    2024-02  2024-03         5  2024-04-10     2024-07-11
      This databank is as of 2024-07-11.

      """
    expect read_file_bytes("bank") == before and read_file_bytes("july") == extracted
  })
}
