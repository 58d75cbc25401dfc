// A puzzle in which a dolphin raises sunken boats with puffs of air.
import icons { Icon }
import widgets/shortcuts
import widgets/tooltips
import ./actions
import ./aiming
import ./chart { Chart, Goals }
import ./commands { Order, commands }
import ./game
import ./help { Help }
import ./outcome { Outcome }
import ./panel { AirCount, BoatGauges, Controls }
import ./presses { is_new_keystroke }
import ./reef_list { ReefList }
import ./repeats { screen_presses }
import ./sound
import ./stage { Stage }

var listener = shortcuts.Listener()
var is_help_open = false

fn obey(order: Order) {
  match order {
    :bigger => aiming.choose_size(aiming.size + 1)
    :smaller => aiming.choose_size(aiming.size - 1)
    :hint => actions.press_hint()
    :undo => actions.undo()
    :restart => actions.start_over()
    :mute => sound.toggle_mute()
    :help => @is_help_open = true
  }
}

fn obey_shortcut(event: KeyEvent) {
  order = @listener.press(event, commands) else return
  if order != :hint or is_new_keystroke(event) { obey(order) }
}

action close_help() {
  skip if running

  @is_help_open = false
  await next_draw()
  actions.return_from_help()
}

view Page() {
  <main class="dark" on.mount={screen_presses()} on.keydown={obey_shortcut(event)}>
    <Heading/>
    <div class="stage"><Stage/><NewcomerPrompt/><Outcome/><ReefList/></div>
    <Controls/>
    <BoatGauges/>
    <AirCount/>
    <footer class="progress"><Goals/><Chart/></footer>
    if @is_help_open { <Help on.close={close_help()}/> }
    <tooltips.Tooltips/>
  </main>
}

view Heading() {
  <header>
    <hgroup>
      <h1>"Air for the Wreck"</h1>
      <h2>{game.wreck.name}</h2>
    </hgroup>
    <button
      class="icon"
      aria-label="Sound"
      aria-pressed={not sound.is_muted}
      on.click={obey(:mute)}
    >
      <Icon name={if sound.is_muted { icons.volume_x } else { icons.volume_2 }}/>
    </button>
    <button class="icon" aria-label="How to play" on.click={obey(:help)}>
      <Icon name={icons.circle_question_mark}/>
    </button>
    <p class="tip">{game.wreck.tip}</p>
  </header>
}

view NewcomerPrompt() {
  if game.logbook.is_empty() and game.dive.puffs.is_empty() {
    <p class="prompt">
      <span class="for-mouse">"Point under the boat, and click to puff"</span>
      <span class="for-touch">"Drag to aim under the boat, then press Puff"</span>
    </p>
  }
}
