// The card that ends a dive.
import ./game
import ./panel { shortfall }

pub view Outcome() {
  match game.phase {
    :raised => <Raised/>
    :out_of_breath => <OutOfBreath/>
    :aiming | :bubbling => {}
  }
}

view Raised() {
  live puffs = game.dive.puffs

  <section class="outcome raised" aria-label="Outcome">
    <h2>"{game.wreck.name} is afloat!"</h2>
    <p>
      "You used {@puffs.size.with_noun("breath", "breaths")} and {@puffs.sum().with_noun("unit", "units")} of air."
    </p>
    <footer>
      <button class="primary" autofocus on.click={game.restart()}>"Dive again"</button>
    </footer>
  </section>
}

view OutOfBreath() {
  <section class="outcome" aria-label="Outcome">
    <h2>"Out of breath"</h2>
    <p>{shortfall(game.dive.verdict())}</p>
    <footer>
      <button on.click={game.undo()}>"Take back the last breath"</button>
      <button class="primary" autofocus on.click={game.restart()}>"Try again"</button>
    </footer>
  </section>
}
