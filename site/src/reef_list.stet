// The reef in words, for a screen reader.
import ./game
import ./pocket_words { describe, describe_next }

pub view ReefList() {
  <ul class="reef sr-only" aria-label="The reef">
    for index in game.dive.wreck.reef_indexes() {
      <li>
        {describe(game.dive.sea.pockets[index])}
        if game.dive.next_pocket(index) is some(next) { ". {describe_next(next)}" }
      </li>
    }
  </ul>
}
