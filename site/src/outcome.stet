// The card that ends a dive.
import ./actions
import ./chart { Goals }
import ./game
import ./ids
import ./panel { advice }
import ./presses { ignore_held_space }
import ./rules/logbook { pearls_per_wreck }
import ./rules/wrecks { wrecks }

// The boat has this long to start rising before the card comes.
const pause_after_win = 600ms

pub view Outcome() {
  match game.phase {
    :raised => <Later pause={pause_after_win}><Raised/></Later>
    :out_of_breath => <OutOfBreath/>
    :aiming | :bubbling => {}
  }
}

// Draws nothing until the pause is over. A style that hid a button would leave it to be pressed.
view Later(pause: Duration, children: view()) {
  var is_due = false

  task count_down {
    await sleep(pause)
    @is_due = true
  }

  if @is_due { children() }
}

view Raised() {
  live effort = game.dive.effort()
  live next = game.logbook.next_sunk(wrecks, game.wreck_index)

  // The browser scrolls to the button that takes the focus, which could take the boat out of view.
  task show_boat { Window.scroll_into_view(ids.sea) }

  <section class="outcome" aria-label="Outcome" on.keydown={ignore_held_space(event)}>
    <h2>"{game.wreck.name} is afloat!"</h2>
    <p>
      "You used {@effort.breaths.with_noun("breath", "breaths")} and {@effort.air} units of air"
      if game.dive.is_helped { ", with help." } else { "." }
    </p>
    <Goals/>
    if @next is none {
      <p class="finale">
        "The whole fleet is up, and you have {game.logbook.pearl_count(wrecks)} of "
        "{wrecks.size * pearls_per_wreck} pearls."
      </p>
    }
    <footer>
      <button autofocus={@next is none} on.click={actions.dive_again()}>"Dive again"</button>
      if @next is some(index) {
        <button class="primary" autofocus on.click={actions.choose_wreck(index)}>
          "Next wreck"
        </button>
      }
    </footer>
  </section>
}

view OutOfBreath() {
  <section class="outcome" aria-label="Outcome" on.keydown={ignore_held_space(event)}>
    <h2>"Out of breath"</h2>
    <p>{advice(game.dive)}</p>
    <footer>
      <button on.click={actions.take_back_last_breath()}>"Take back the last breath"</button>
      <button class="primary" autofocus on.click={actions.dive_again()}>"Try again"</button>
    </footer>
  </section>
}
