// The search behind a hint.
import ./boat { Ends, is_past_balancing, needs }
import ./choices { Choice, choices_at }
import ./dive { Dive }
import ./forecast { Forecast, Position }
import ./puff { Puff, largest_puff }

// Each gives the fewest breaths that will do.
pub type Hint = raise_in(breaths: Int, first: Puff) | take_back(breaths: Int)

// `dives` has the dive as it is, and then as it was before each of its breaths, back to its start.
pub fn find_hint(dives: [Dive]) -> Hint {
  var search = Search(dives[0])
  search.hint(dives)
}

type Search {
  choices: List<Choice>,
  forecast: Forecast,
  load: Ends,
  room: Ends,
  // The most breaths that have been found too few, by a position's number.
  too_few: Map<Int, Int> = Map(),
}

fn Search.new(dive: Dive) -> Search {
  wreck = dive.wreck
  Search {
    choices: choices_at(wreck),
    forecast: Forecast(wreck),
    load: wreck.load,
    room: dive.room(),
  }
}

fn Search.hint(edit self, dives: [Dive]) -> Hint {
  for undone, dive in dives {
    way = @shortest_way(dive) else continue
    if not raises(dive, way) { panic("the forecast and the rules disagree") }
    return if undone == 0 { :raise_in(way.size, way[0]) } else { :take_back(undone) }
  }

  panic("every wreck can be raised from its start")
}

// Whether the rules themselves raise the boat with the last of these puffs, and not before.
fn raises(start: Dive, way: [Puff]) -> Bool {
  var dive = copy start
  for puff in way {
    if not dive.blow(puff) { return false }
    dive.settle()
  }

  dive.phase() == :raised
}

fn Search.shortest_way(edit self, dive: Dive) -> List<Puff>? {
  position = @forecast.position_of(dive)
  for breaths in 1..=dive.breaths_left() {
    if @way_within(breaths, position) is some(way) { return way }
  }

  none
}

// The choices are always tried in the same order, with smaller puffs first.
fn Search.way_within(edit self, breaths: Int, position: Position) -> List<Puff>? {
  // This puff has to bring whatever the reef and the later puffs can't.
  air = @forecast.air(position)
  least = needs(air, @load).total() - @forecast.loose_air(position) - (breaths - 1) * largest_puff
  if least > largest_puff or is_past_balancing(air, @load, @room) { return none }

  number = @forecast.number_of(position)
  if @too_few.get(number) is some(tried) and breaths <= tried { return none }
  for index in 0..@choices.size {
    if @choices[index].pockets.size < least { continue }
    var next = copy position
    if @forecast.blow(edit next, @choices[index].pockets) { return [@choices[index].puff] }
    if breaths == 1 { continue }
    if @way_within(breaths - 1, next) is some(rest) { return [@choices[index].puff] + rest }
  }

  @too_few[number] = breaths
  none
}
