// Compares what the commands print for many maps with recordings.
import codec
import sha256
import server/scenarios
import ./main { fence }
import ./model

// A digest of what `plan` and `run` print for many maps.
fn digest_of_moves(options: Str, only_refusals: Bool = false) -> Text {
  var printed = ""
  for seed in 0..20 {
    for map in [model.random_map(seed), model.random_trek(seed)] {
      for command in ["plan", "run"] {
        result = fence("{command} map.txt {options}", map)
        if only_refusals and result.exit_code != 1 { continue }
        printed.add("{result.exit_code}\n{result.stdout}{result.stderr}")
      }
    }
  }

  codec.hex(sha256.sha256(printed))[..16]
}

// The order of a boundary's cells decides which water a heading names and which way an animal is
// cued. The model doesn't see that order, so this compares with a recording.
test "the usual lane's plans and runs are as they were recorded" with scenarios {
  expect digest_of_moves(each("", "--margin 1")) == "a35b0fc103c887b4"
}

// A change in which of several tied routes is taken would change this one too.
test "the usual lane's plans and runs with a limit are as they were recorded" with scenarios {
  expect digest_of_moves(each("--max-walk 4", "--max-walk 4 --margin 1")) == "26cfa7b69dfd7cfd"
}

test "a limit's refusals are as they were recorded" with scenarios {
  expect digest_of_moves("--max-walk 2", only_refusals: true) == "6c7509e1646ca267"
  expect digest_of_moves("--max-walk 4", only_refusals: true) == "d3d977e390b6c41b"
}
