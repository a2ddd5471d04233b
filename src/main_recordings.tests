// Compares what the commands print for many maps with recordings, which are kept as digests.
//
// When one fails, this prints each map whose answer differs from that at the last commit, with both
// answers. Give it the failing test's options, and an earlier commit if the change is committed.
//
//     stet eval src/main_recordings.tests --since HEAD \
//       'fence("{each("plan", "run")} map.txt --max-walk 4", each(recorded_maps()))'
//
// It shortens long answers, unless you add --json. Replace a digest only if every difference is
// meant.
import codec
import sha256
import server/scenarios
import ./main { fence }
import ./model

fn recorded_maps() -> List<Text> {
  var maps = List<Text>()
  for seed in 0..20 {
    maps.append([model.random_map(seed), model.random_trek(seed)])
  }

  maps
}

// A digest of what `plan` and `run` print for all those maps.
fn digest_of_moves(options: Str, only_refusals: Bool = false) -> Text {
  var printed = ""
  for map in recorded_maps() {
    for command in ["plan", "run"] {
      result = fence("{command} map.txt {options}", map)
      if only_refusals and result.exit_code != 1 { continue }
      printed.add("{result.exit_code}\n{result.stdout}{result.stderr}")
    }
  }

  codec.hex(sha256.sha256(printed))[..16]
}

// The order of a boundary's cells decides which water a heading names and which way an animal is
// cued. The model doesn't see that order, so this compares with a recording.
test "the usual lane's plans and runs are as they were recorded" with scenarios {
  expect digest_of_moves(each("", "--margin 1")) == "a35b0fc103c887b4"
}

// A change in which of several tied routes is taken would change this one too.
test "the usual lane's plans and runs with a limit are as they were recorded" with scenarios {
  expect digest_of_moves(each("--max-walk 4", "--max-walk 4 --margin 1")) == "26cfa7b69dfd7cfd"
}

test "a limit's refusals are as they were recorded" with scenarios {
  expect digest_of_moves("--max-walk 2", only_refusals: true) == "6c7509e1646ca267"
  expect digest_of_moves("--max-walk 4", only_refusals: true) == "d3d977e390b6c41b"
}
