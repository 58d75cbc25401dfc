import ./rules/dive { Dive }
import ./rules/helpers { puff_at }
import ./rules/wrecks { wrecks }

test "the tag for what's next gives the room, and points the way of the spill" {
  var dive = Dive(wrecks[5])
  for label in ["← next room 4", "next room 12 →"] {
    expect dive.press(puff_at(520, 600, 1), 1s) is not none
    expect dive.next_pocket(2).map(next_label) == label
  }
}
