// The row of wrecks to choose from.
import ./game
import ./rules/wrecks { wrecks }

pub view Chart() {
  <nav class="chart" aria-label="Wrecks">
    for index, wreck in wrecks key index {
      <button
        aria-label={wreck.name}
        aria-current={index == game.wreck_index}
        title={wreck.name}
        on.click={game.visit(index)}
      >
        "{index + 1}"
      </button>
    }
  </nav>
}
