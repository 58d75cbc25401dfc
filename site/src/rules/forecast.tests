import random
import ./choices { choices_at }
import ./helpers { play }
import ./wrecks { wrecks }

// A puff that's chosen from these nearly always reaches a pocket, as a random aim seldom does.
test "from any position, each choice ends just as it does tick by tick" {
  set_time_limit(3m)
  wreck = wrecks[each(0..wrecks.size)]
  (forecast, choices) = (Forecast(wreck), choices_at(wreck))
  var rng = random.new(1)
  for _ in 0..4 {
    var dive = Dive(wreck)
    while dive.phase() == :aiming {
      for choice in choices {
        var position = forecast.position_of(dive), after = copy dive
        play(edit after, [choice.puff])
        expect forecast.blow(edit position, choice.pockets) == (after.phase() == :raised)
        expect position == forecast.position_of(after) and forecast.air(position) == after.air()
      }

      play(edit dive, [choices[rng.below(choices.size)].puff])
    }
  }
}
