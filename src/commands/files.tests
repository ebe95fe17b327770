// Databanks that are missing, damaged, or were written by an earlier version of the program.
import codec
import server/scenarios { read_file_bytes, run_command, write_file }
import /src/helpers { header }
import /src/machine { added, output_of, refused, with_bank, with_no_bank }
import /src/samples

test "a file that's missing, damaged or no databank is refused and left alone" with scenarios {
  with_bank(samples.basic, () => {
    expect run_command("list nothing") == refused("nothing: no such file or folder")
    expect run_command("import july.csv jobs.csv") == refused("july.csv: it isn't a databank")
    var damaged = read_file_bytes("bank") else panic("it was imported")
    damaged[damaged.size - 1] ^= 1
    write_file("bank", damaged)
    expect run_command("import bank jobs.csv") == refused("bank: the databank is damaged")
    expect read_file_bytes("bank") == damaged
  })
}

test "every command refuses a damaged databank, and prints and writes nothing" with scenarios {
  with_bank(samples.basic, () => {
    whole = read_file_bytes("bank") else panic("it was imported")
    for (contents, reason) in [
      // This is in GDP, so a command that asks only for CPI has to notice it too.
      (whole.replace("3.45", "3.46"), "the databank is damaged"),
      (copy whole[..whole.size - 1], "the databank is damaged"),
      (whole + whole, "the databank is damaged"),
      (List.filled(whole.size, u8(0)), "it isn't a databank"),
      (List<u8>(), "it isn't a databank"),
    ] {
      write_file("bank", contents)
      for command in [
        "import bank jobs.csv",
        "list bank",
        "show bank CPI",
        "history bank CPI 2024-03",
        "revisions bank CPI",
        "extract bank --as-of 2020-01-01 -o a",
      ] {
        expect run_command(command) == refused("bank: {reason}")
        expect read_file_bytes("bank") == contents and read_file_bytes("a") is none
      }
    }
  })
}

// A round trip would still pass if the reader and the writer both changed.
test "a file of the format's first version is still read" with scenarios {
  hex = """
    56494e5441474501ba8d33311a0000000000000082530e50e5197e4da202df30fcfa434350491840
    43474450185d82b23362c3c05a2ba2022b0809f7196f4da1027c53c090c2ac3c19df076145313331
    2e3019e25e19794da1027c53c090c2ac3c19df0761453133312e3419e25e82b23362c3c0f9a3a302
    2b0809f719234da1027c53c090c2ac3ce06244342e393043332e33199e1f19454da1027c53c090c2
    ac3ce06143332e32199f1f197e4da2027c53c090c1549301199e1fc2ac3ce06243332e3443312e36
    199f1f
    """
  with_no_bank(() => {
    write_file("old", codec.from_hex(hex.replace("\n", "")) else panic("that's hex"))
    expect output_of("show old --csv") == """
      released,series,period,value,base
      2024-04-20,CPI,2024-03,131.4,2015
      2024-04-25,GDP,2023-Q3,withdrawn,
      2024-04-25,GDP,2023-Q4,3.4,
      2024-04-25,GDP,2024-Q1,1.6,

      """
  })
}

test "a file that has two names that look alike is still read, but neither takes more rows"
    with scenarios {
  hex = """
    56494e5441474501289ad03e170000000000000082530e50e5e0a202df30fcfa414118214441e280
    8b182182b23362c3c05a2ba1022b0809f719c14da1027c53c090c2ac3ce061413119e55e82b23362
    c3c05a2ba1022b0809f719e04da1027c53c090c2ac3ce061413219e55e
    """
  with_no_bank(() => {
    write_file("old", codec.from_hex(hex.replace("\n", "")) else panic("that's hex"))
    expect output_of("show old --csv")
      == "{header}2024-07-01,A,2024-06,1,\n2024-08-01,A\u{200b},2024-06,2,\n"
    _ = output_of("import old jobs.csv", added("JOBS"))
    write_file("more.csv", "{header}2024-09-01,A,2024-06,3,\n")
    expect run_command("import old more.csv")
      == refused(`A: it looks just like A\u{200b}, but is spelled with other characters`)
  })
}
