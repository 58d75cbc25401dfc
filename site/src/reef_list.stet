// The reef in words, for a screen reader.
import ./game
import ./paint/labels { tally }
import ./rules/pocket { Pocket }
import ./rules/wreck { hold_count }

pub view ReefList() {
  <ul class="reef sr-only" aria-label="The reef">
    for i, pocket in game.dive.sea.pockets[hold_count..] key i {
      <li>
        {describe(pocket)}
        if game.dive.next_pocket(hold_count + i) is some(next) {
          ". Next: room for {next.capacity()}, spilling {next.outlet().name}"
        }
      </li>
    }
  </ul>
}

fn describe(pocket: Pocket) -> Text {
  side = pocket.outlet().name
  if pocket.capacity() == 0 { return "A slope that leads {side}" }
  match pocket.kind {
    :fixed => "A ledge with {tally(pocket)}, which spills {side}"
    :shell => "A shell with {tally(pocket)}, which tips {side}"
    :guarded(_, _) => "A pufferfish's ledge with {tally(pocket)}, which spills {side} for now"
  }
}
