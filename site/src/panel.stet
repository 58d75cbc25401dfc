// The controls and the figures beside the sea.
import browser
import icons { Icon }
import ./actions
import ./aiming
import ./game
import ./hint_button { HintButton, HintWords }
import ./ids
import ./repeats { screen_touches }
import ./rules/boat { Ends }
import ./rules/dive { Dive, breaths_in_a_dive }
import ./rules/puff { largest_puff }
import ./thumbs { ThumbButton, watch_thumbs }

pub view Controls() {
  <section class="controls" aria-label="The dolphin" on.mount={watch_thumbs()}>
    <div class="breaths">
      <h3>{game.dive.breaths_left().with_noun("breath", "breaths")} " left"</h3>
      <ol>
        for breath in 0..breaths_in_a_dive {
          if game.dive.puffs.get(breath) is some(units) {
            <li class="spent" aria-label="A puff of {units}">"{units}"</li>
          } else {
            <li aria-label="Unspent"></li>
          }
        }
      </ol>
    </div>
    <div class="size">
      <label for="size">"Puff size"</label>
      <input
        id="size"
        type="range"
        min="1"
        max={largest_puff}
        value={Int(aiming.size)}
        on.mount={screen_touches(element)}
        on.input={aiming.choose_size(value)}
      />
    </div>
    <ThumbButton
      id={ids.puff_button}
      class="primary"
      disabled={not game.dive.can_puff()}
      on.press={actions.press_puff(value)}
    >
      "Puff {aiming.size.with_noun("unit", "units")}"
    </ThumbButton>
    <div class="second-thoughts">
      <ThumbButton disabled={not game.can_undo} on.press={actions.press_undo(value)}>
        <Icon name={icons.undo_2}/>"Undo"
      </ThumbButton>
      <ThumbButton disabled={not game.can_restart} on.press={actions.start_over()}>
        <Icon name={icons.rotate_ccw}/>"Start over"
      </ThumbButton>
      <HintButton/>
    </div>
    <HintWords/>
  </section>
}

pub view BoatGauges() {
  live air = game.dive.air()
  live load = game.dive.wreck.load
  live room = game.dive.room()
  live needs = game.dive.needs()

  <section class="boat" aria-label="The boat">
    <div class="holds">
      <Gauge end="Bow" air={@air.bow} load={@load.bow} room={@room.bow} need={@needs.bow}/>
      <Gauge
        end="Stern"
        air={@air.stern}
        load={@load.stern}
        room={@room.stern}
        need={@needs.stern}
      />
    </div>
    <p role="status">{advice(game.dive)}</p>
  </section>
}

view Gauge(end: Str, air: Int, load: Int, room: Int, need: Int) {
  <div class="gauge" class.afloat={need == 0}>
    <h3>{end}</h3>
    <p><b>"{air}"</b> " air, load {load}"</p>
    <div class="tank">
      <div class="air" style.width="{air * 100 / room}%"></div>
      <div class="load" style.left="{load * 100 / room}%"></div>
    </div>
  </div>
}

pub fn advice(dive: Dive) -> Text {
  if dive.phase() == :bubbling { return "The air is on its way…" }
  if dive.is_past_balancing() {
    return "One end has more air than the other could ever balance."
  }

  match dive.verdict() {
    :too_heavy(needed, at_either_end) => describe_needs(needed, at_either_end)
    :bow_down(short) => "She's uneven. Her bow needs {short} more."
    :stern_down(short) => "She's uneven. Her stern needs {short} more."
    :lifts => "She floats!"
  }
}

fn describe_needs(needed: Ends, at_either_end: Int) -> Text {
  ending = if at_either_end > 0 { ", and then {at_either_end} at either end." } else { "." }
  match (needed.bow, needed.stern) {
    (0, 0) => "She needs {at_either_end} more, at either end."
    (bow, 0) => "Her bow needs {bow} more{ending}"
    (0, stern) => "Her stern needs {stern} more{ending}"
    (bow, stern) => "Her bow needs {bow} more and her stern {stern}{ending}"
  }
}

pub view AirCount() {
  <dl class="count" aria-label="All the air">
    <div><dt>"Rising"</dt><dd>"{game.dive.sea.rising()}"</dd></div>
    <div><dt>"Trapped"</dt><dd>"{game.dive.sea.trapped()}"</dd></div>
    <div><dt>"Lost"</dt><dd>"{game.dive.sea.lost}"</dd></div>
  </dl>
}
