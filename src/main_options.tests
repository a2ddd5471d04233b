// Which options the commands accept.
import server/scenarios { CommandResult }
import ./main { bad_input, fence }

test "a setting that's out of range exits with 2" with scenarios {
  map = "Aa..bB"
  expect fence("run map.txt --loss 101", map)
    == bad_input("--loss: must be from 0 to 100 (see --help)")
  option =
    each("--collars 0", "--delay 0", "--downtime 0", "--ticks -1", "--crashes -1", "--repeats nan")
  expect fence("run map.txt {option}", map).exit_code == 2
}

test "a limit has to be a whole number, at least 1" with scenarios {
  map = "Aa..bB"
  command = each("plan", "run")
  expect fence("{command} map.txt --max-walk 0", map)
    == bad_input("--max-walk: must be at least 1 (see --help)")
  for value in ["-1", "1.5", "far", ""] {
    expect fence("{command} map.txt --max-walk={value}", map).exit_code == 2
  }

  expect fence("{command} map.txt --max-walk {Int.max_value()}", map).exit_code == 0
}

test "a margin has to be a whole number from 0 to 50, and is in the help" with scenarios {
  map = "Aa..bB"
  command = each("plan", "run")
  for value in ["-1", "51"] {
    expect fence("{command} map.txt --margin {value}", map)
      == bad_input("--margin: must be from 0 to 50 (see --help)")
  }

  for value in ["1.5", "wide", "", "99999999999999999999"] {
    result = fence("{command} map.txt --margin={value}", map)
    expect result.exit_code == 2 and result.stderr.contains("--margin")
  }

  expect fence("{command} --help", map).stdout.contains("--margin N")
}

fn given_twice(option: Str) -> CommandResult { bad_input("{option} was given twice (see --help)") }

test "an option's second value doesn't replace its first" with scenarios {
  map = "Aa..bB"
  expect fence("plan map.txt --max-walk 3 --max-walk 30", map) == given_twice("--max-walk")
  expect fence("plan map.txt --margin 2 --margin 3", map) == given_twice("--margin")
  expect fence("run map.txt --seed 1 --collars 2 --seed 1", map) == given_twice("--seed")
}

test "no option that takes a number can be given twice, however it's written" with scenarios {
  map = "Aa..bB"
  command = each("plan", "run")
  for line in fence("{command} --help", map).stdout.lines() {
    [option, "N", ..] = line.words().list() else continue
    expect fence("{command} {option}=1 map.txt {option} 1", map) == given_twice(option)
  }
}

test "--silent can be repeated, and so can a flag" with scenarios {
  map = "Aa..bB"
  stdout = """
    The move is unfinished after 1 tick, at stage 0 of 2.
    The coordinator is waiting for collars 1, 2.
    Every animal can walk to the water at row 1, column 1.
    Messages: 2 sent, 0 repeated, 2 lost. Crashes: 0.

    """
  options = "--collars 2 --silent 1 --silent 2 --ticks 1 --loss 0 --repeats 0 --crashes 0"
  expect fence("run map.txt {options}", map) == CommandResult { exit_code: 3, stdout }
  expect fence("run map.txt --trace --trace", map) == fence("run map.txt --trace", map)
}
