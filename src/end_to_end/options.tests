// Command lines that are refused. The tests of an option's own values are with that option's.
import server/scenarios { run_command, write_file }
import ../main { dated, inputs, refusal, run_on, with_files }
import ./files { example, frequency_table, one_transmitter }

test "a missing option, an impossible date or --sources 0 is refused" with scenarios {
  arguments = each("", "{inputs} --date 2027-02-30", "{inputs} --sources 0")
  expect run_on(example, arguments).exit_code == 2
}

test "a table that's given in two parts is refused" with scenarios {
  with_files(one_transmitter, () => {
    write_file("g", frequency_table(["L1,S1,600.5 MHz,1 kHz"]))
    expect run_command("{dated} --frequencies g")
      == refusal("--frequencies was given twice (see --help)")
  })
}

test "any option that's given twice is refused, even with the same value" with scenarios {
  joint = each(" ", "=")
  settings = "--format text --sources 5 --threshold -150 --guard 0 --multiline sites"
  words = "{dated} {settings}".words().map(word => "{word}")
  with_files(example, () => {
    expect run_command(words.join(" ")).exit_code == 0
    for at in 0..words.size by 2 {
      again = words[at..at + 2].join(joint)
      expect run_command("{words.join(" ")} {again}")
        == refusal("{words[at]} was given twice (see --help)")
    }
  })
}

test "a file that follows no option is refused" with scenarios {
  expect run_on(example, each("{inputs} l", "{inputs} -- l"))
    == refusal("it doesn't take any operands (see --help)")
}
