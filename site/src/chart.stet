// The row of wrecks to choose from, and the pearls to be won.
import ./actions
import ./game
import ./rules/logbook { pearls_per_wreck }
import ./rules/wrecks { wrecks }

pub view Chart() {
  <nav class="chart" aria-label="Wrecks">
    for index, wreck in wrecks key index {
      won = game.logbook.pearls(wreck).count()
      <button
        aria-label={wreck.name}
        aria-current={index == game.wreck_index}
        data-tip="{wreck.name}: {won} of {pearls_per_wreck} pearls"
        on.click={actions.choose_wreck(index)}
      >
        "{index + 1}"
        <span>
          for pearl in 0..pearls_per_wreck { <i class="pearl" class.won={pearl < won}></i> }
        </span>
      </button>
    }
  </nav>
}

pub view Goals() {
  live pearls = game.logbook.pearls(game.wreck)

  <ul class="goals" aria-label="Pearls">
    <Goal is_won={@pearls.raised} label="Raise her"/>
    <Goal is_won={@pearls.quick} label="in {game.wreck.par.breaths} breaths"/>
    <Goal is_won={@pearls.thrifty} label="with {game.wreck.par.air} units"/>
  </ul>
}

view Goal(is_won: Bool, label: Str) {
  <li class.won={is_won}>
    <i
      class="pearl"
      class.won={is_won}
      role="img"
      aria-label={if is_won { "Won:" } else { "Not won:" }}
    ></i>
    {label}
  </li>
}
