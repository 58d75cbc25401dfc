// The controls and the figures beside the sea.
import icons { Icon }
import ./game
import ./rules/boat { Verdict }
import ./rules/dive { Dive, breaths_in_a_dive }
import ./rules/pocket { Pocket }
import ./rules/puff { largest_puff }

pub view Controls() {
  <section class="controls" aria-label="The dolphin">
    <div class="breaths">
      <h3>{game.dive.breaths_left().with_noun("breath", "breaths")} " left"</h3>
      <ol>
        for breath in 0..breaths_in_a_dive {
          if game.dive.puffs.get(breath) is some(units) {
            <li class="spent" aria-label="A puff of {units}">"{units}"</li>
          } else {
            <li aria-label="Unspent"></li>
          }
        }
      </ol>
    </div>
    <div class="size">
      <label for="size">"Puff size"</label>
      <input
        id="size"
        type="range"
        min="1"
        max={largest_puff}
        value={Int(game.size)}
        on.input={game.choose_size(value)}
      />
    </div>
    <button class="primary" disabled={game.phase != :aiming} on.click={game.blow()}>
      "Puff {game.size.with_noun("unit", "units")}"
    </button>
    <div class="second-thoughts">
      <button disabled={not game.can_undo} on.click={game.undo()}>
        <Icon name={icons.undo_2}/>"Undo"
      </button>
      <button disabled={not game.can_undo} on.click={game.restart()}>
        <Icon name={icons.rotate_ccw}/>"Start over"
      </button>
    </div>
  </section>
}

pub view BoatGauges() {
  live air = game.dive.air()
  live load = game.dive.load

  <section class="boat" aria-label="The boat">
    <div class="holds">
      <Gauge end="Bow" air={@air.bow} load={@load.bow} hold={game.dive.sea.pockets[0]}/>
      <Gauge end="Stern" air={@air.stern} load={@load.stern} hold={game.dive.sea.pockets[1]}/>
    </div>
    <p role="status">{advice(game.dive)}</p>
  </section>
}

view Gauge(end: Str, air: Int, load: Int, hold: Pocket) {
  live room = hold.capacity()

  <div class="gauge" class.afloat={air >= load}>
    <h3>{end}</h3>
    <p><b>"{air}"</b> " air, load {load}"</p>
    <div class="tank">
      <div class="air" style.width="{air * 100 / @room}%"></div>
      <div class="load" style.left="{load * 100 / @room}%"></div>
    </div>
  </div>
}

fn advice(dive: Dive) -> Text {
  if dive.phase() == :bubbling { "The air is on its way…" } else { shortfall(dive.verdict()) }
}

pub fn shortfall(verdict: Verdict) -> Text {
  match verdict {
    :too_heavy(short) => "She needs at least {short.with_noun("more unit", "more units")} of air."
    :bow_down => "That's enough air, but her bow is dragging."
    :stern_down => "That's enough air, but her stern is dragging."
    :lifts => "She floats!"
  }
}

pub view AirCount() {
  <dl class="count" aria-label="All the air">
    <div><dt>"Rising"</dt><dd>"{game.dive.sea.rising()}"</dd></div>
    <div><dt>"Trapped"</dt><dd>"{game.dive.sea.trapped()}"</dd></div>
    <div><dt>"Lost"</dt><dd>"{game.dive.sea.lost}"</dd></div>
  </dl>
}
