// The reef in words, for a screen reader.
import ./game
import ./paint/labels { tally }
import ./rules/pocket { Pocket }

pub view ReefList() {
  <ul class="reef sr-only" aria-label="The reef">
    for index in game.dive.wreck.reef_indexes() {
      <li>
        {describe(game.dive.sea.pockets[index])}
        if game.dive.next_pocket(index) is some(next) {
          ". Next: room for {next.capacity()}, spilling {next.outlet().name}"
        }
      </li>
    }
  </ul>
}

fn describe(pocket: Pocket) -> Text {
  side = pocket.outlet().name
  if pocket.capacity() == 0 { return "A slope that leads {side}" }
  match pocket.kind {
    :fixed => "A ledge with {tally(pocket)}, which spills {side}"
    :shell => "A shell with {tally(pocket)}, which tips {side}"
    :guarded(_, _) => "A pufferfish's ledge with {tally(pocket)}, which spills {side} for now"
  }
}
