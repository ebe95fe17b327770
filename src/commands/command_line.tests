// Options and operands that are given twice. Other wrong uses of an option are tested with it.
import server/scenarios { CommandResult, read_file_bytes, run_command }
import /src/machine { output_of, refused, with_bank }
import /src/samples

test "an option that's given twice is a wrong command line" with scenarios {
  (command, option) = each(
    ("show bank --as-of 2024-02-01 --as-of 2024-03-01", "--as-of"),
    ("extract bank --as-of 2024-02-01 -o a --as-of 2024-03-01", "--as-of"),
    ("list --as-of=2024-03-01 bank --as-of 2024-03-01", "--as-of"),
    ("history bank GDP 2023-Q4 --as-of 2024-02-01 --as-of 2024-03-01", "--as-of"),
    ("revisions bank --as-of 2024-02-01 --as-of 2024-03-01", "--as-of"),
    ("list bank --csv --csv", "--csv"),
    ("history bank GDP 2023-Q4 --growth year --growth period", "--growth"),
    ("revisions bank --from 2023-Q4 --from 2023-Q4", "--from"),
    ("show bank --to 2023-Q4 --to 2024-Q1", "--to"),
    ("show bank --nth 1 --nth 2", "--nth"),
    ("show bank --since 2024-02-01 --since 2024-02-01", "--since"),
    ("extract bank --as-of 2024-02-01 -o a --out b", "--out"),
    ("extract bank --as-of 2024-02-01 --out a -oa", "--out"),
  )
  with_bank(samples.basic, () => {
    outcome = run_command(command)
    expect outcome.exit_code == 2 and outcome.stdout == ""
    expect outcome.stderr.contains("{option} was given twice")
    expect read_file_bytes("a") is none and read_file_bytes("b") is none
  })
}

// The command's options as its help lists them, such as "--out a" for "-o, --out FILE".
fn options_of(command: Str) -> List<Text> {
  var options = List<Text>()
  for line in output_of("{command} --help").lines() {
    if not line.starts_with("  -") or line.ends_with("--help") { continue }
    var option = copy line.trim().cut_text("  ").0
    if option.cut_text(", ") is (_, some(long)) { option = copy long }
    for (word, value) in sample_values { option = option.replace(" {word}", " {value}") }

    options.push(option)
  }

  options
}

const sample_values: List<(Text, Text)> = [
  ("DATE", "2024-03-01"),
  ("FILE", "a"),
  ("KIND", "period"),
  ("N", "1"),
  ("PERIOD", "2023-Q4"),
]

test "no option in a command's help may be given twice" with scenarios {
  (command, required) = each(
    ("import bank july.csv", List<Text>()),
    ("list bank", []),
    ("show bank", []),
    ("history bank GDP 2023-Q4", []),
    ("revisions bank", []),
    ("extract bank", ["--as-of 2024-03-01", "--out a"]),
  )
  with_bank(samples.basic, () => {
    options = options_of(command)
    expect options.is_empty() == command.starts_with("import")
    for option in options {
      once = ([copy command, option] + required.filter(other => other != option)).join(" ")
      expect run_command("{once} {option}") == CommandResult {
        exit_code: 2,
        stderr: "vintage: {option.cut(' ').0} was given twice (see --help)\n",
      }

      expect read_file_bytes("a") is none
    }
  })
}

test "an operand may be given twice, even one that looks like an option" with scenarios {
  with_bank(samples.basic, () => {
    expect output_of("import bank july.csv july.csv") == "imported 4 rows of 2 series\n"
    expect run_command("show bank --csv -- --csv --csv") == refused("there's no series --csv")
  })
}
