// Names that are alike, and which of them are one series.
import server/scenarios { read_file_bytes, run_command, write_file }
import /src/helpers { header }
import /src/machine { added, output_of, refused, started, with_bank, with_no_bank }
import /src/samples

test "a name in another case starts a series, and revises nothing" with scenarios {
  with_bank(samples.basic, () => {
    before = output_of("show bank --csv")
    write_file("slip.csv", "{header}2024-07-25,gdp,2023-Q4,4.8,")
    expect output_of("import bank slip.csv", added("gdp")) == "imported 1 row of 1 series\n"
    expect output_of("show bank --csv") == "{before}2024-07-25,gdp,2023-Q4,4.8,\n"
  })
}

test "a release isn't filed under a name that only looks like its series'" with scenarios {
  with_bank(samples.basic, () => {
    before = read_file_bytes("bank")
    write_file("pasted.csv", "{header}2024-08-01,GDP\u{200b},2023-Q4,{each("3.1", "withdrawn")},\n")
    expect run_command("import bank pasted.csv")
      == refused(`GDP\u{200b}: it looks just like GDP, but is spelled with other characters`)
    expect read_file_bytes("bank") == before
  })
}

table Space | mark: Str {
  plain     | " "
  no_break  | "\u{a0}"
  narrow    | "\u{202f}"
  doubled   | "  "
}

table Hidden  | mark: Str {
  nothing     | ""
  zero_width  | "\u{200b}"
  byte_order  | "\u{feff}"
  soft_hyphen | "\u{ad}"
  selector    | "\u{fe0f}"
}

// One way to write the name "PIB réel".
data Spelling { space: Space, is_composed: Bool, hidden: Hidden, hidden_at: u8 }

fn Spelling.name(self) -> Text {
  accented: List<Text> = if @is_composed { ["\u{e9}"] } else { ["e", "\u{301}"] }
  var parts: List<Text> = ["PIB", @space.mark, "r"] + accented + ["el"]
  parts.insert(Int(@hidden_at) % (parts.size + 1), @hidden.mark)
  parts.join("")
}

test "however a name is spelled, a withdrawal either hides the figure or is refused" (
  first: Spelling,
  other: Spelling?,
  is_one_import: Bool,
) with scenarios {
  second = other else first
  with_no_bank(() => {
    write_file("figure.csv", "{header}2024-07-01,{first.name()},2024-06,1.0,\n")
    write_file("gone.csv", "{header}2024-08-01,{second.name()},2024-06,withdrawn,\n")
    if not is_one_import { _ = output_of("import bank figure.csv", started("bank")) }
    before = read_file_bytes("bank")
    outcome = run_command("import bank gone.csv{if is_one_import { " figure.csv" } else { "" }}")
    if first.name() == second.name() {
      expect outcome.exit_code == 0
      expect outcome.stderr == if is_one_import { started("bank") } else { "" }
      expect output_of("show bank --csv").lines() is [_, row] and row.ends_with(",withdrawn,")
    } else {
      expect outcome.exit_code == 1 and outcome.stderr.contains("it looks just like")
      expect read_file_bytes("bank") == before
    }
  })
}

test "names that a reader can tell apart are different series" with scenarios {
  names = ["PIB réel", "PIB reel", "PIBréel", "pib réel", "M1", "Ml", "M2", "M²"]
  with_bank(samples.basic, () => {
    write_file("all.csv", header + names.map(name => "2024-07-01,{name},2024-06,1,\n").join(""))
    notes = names.sorted().map(name => added(name)).join("")
    expect output_of("import bank all.csv", notes) == "imported 8 rows of 8 series\n"
  })
}
