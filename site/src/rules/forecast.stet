// Where a puff's air ends up, without following its bubbles tick by tick. The order in which units
// reach a pocket makes no difference, so each can be followed to its end before the next begins.
// A pocket has only a few dozen states, and the rules are asked once what each of them does.
import ./boat { Ends, judge }
import ./bubble { outside_lip }
import ./dive { Dive }
import ./pocket { Pocket }
import ./sea { Sea }
import ./wreck { Wreck, bow_hold, stern_hold }

// The state that a pocket goes to, the units that it lets go, and the pocket that they reach.
data Step { state: Int, units: Int, to: Int? }

data State { pocket: Pocket, on_unit: Step, on_fish_turn: Step }

pub type Forecast {
  load: Ends,
  // For each pocket, every state that it can come to.
  states: List<List<State>>,
}

// The sea in still water, as the index of each pocket's state.
pub type Position = List<Int>

pub fn Forecast.new(wreck: Wreck) -> Forecast {
  sea = wreck.starting_sea()
  Forecast { load: wreck.load, states: sea.pockets.map(pocket => states_from(pocket, sea)) }
}

fn states_from(first: Pocket, sea: Sea) -> List<State> {
  var found: List<Pocket> = [first], states = List<State>()
  while states.size < found.size {
    pocket = copy found[states.size]
    var filled = copy pocket, turned = copy pocket
    spilled = match filled.receive() {
      :trapped => 0
      :overflowed(_) => 1
      :tipped(_, units) => units
    }

    freed = turned.turn_fish()
    states.push(State {
      pocket,
      on_unit: Step {
        state: index_in(edit found, filled),
        units: spilled,
        to: spills_into(pocket, sea),
      },
      on_fish_turn: Step {
        state: index_in(edit found, turned),
        units: freed,
        to: spills_into(turned, sea),
      },
    })
  }

  states
}

fn index_in(edit found: List<Pocket>, pocket: Pocket) -> Int {
  if found.find_where(other => are_alike(other, pocket)) is some(index) { return index }
  found.push(pocket)
  found.size - 1
}

// Whose turn it is to overflow matters only between level lips.
fn are_alike(a: Pocket, b: Pocket) -> Bool {
  if a.arch.has_level_lips() { a == b } else { a.held == b.held and a.kind == b.kind }
}

// The pocket that this one's next overflow will reach.
fn spills_into(pocket: Pocket, sea: Sea) -> Int? {
  sea.pocket_above(outside_lip(pocket.arch, pocket.outlet()))
}

pub fn Forecast.position_of(self, dive: Dive) -> Position {
  List.filled_by(@states.size, index => {
    @states[index].find_where(state => are_alike(state.pocket, dive.sea.pockets[index]))
      else panic("the dive is at this forecast's wreck")
  })
}

fn Forecast.held(self, position: [Int], index: Int) -> Int {
  @states[index][position[index]].pocket.held
}

pub fn Forecast.air(self, position: [Int]) -> Ends {
  Ends { bow: @held(position, bow_hold), stern: @held(position, stern_hold) }
}

// Gives a unit to each of `pockets`, and lets the water settle. Returns whether the boat lifts.
pub fn Forecast.blow(self, edit position: Position, pockets: [Int]) -> Bool {
  for index in pockets { @receive(edit position, index) }
  if @lifts(position) { return true }

  // Every pufferfish turns before any of the air that they free arrives.
  var freed = List<Step>()
  for index, states in @states {
    step = states[position[index]].on_fish_turn
    position[index] = step.state
    if step.units > 0 { freed.push(step) }
  }

  for step in freed { @pass_on(edit position, step) }
  @lifts(position)
}

fn Forecast.lifts(self, position: [Int]) -> Bool { judge(@air(position), @load) == :lifts }

fn Forecast.receive(self, edit position: Position, index: Int) {
  step = @states[index][position[index]].on_unit
  position[index] = step.state
  @pass_on(edit position, step)
}

fn Forecast.pass_on(self, edit position: Position, step: Step) {
  index = step.to else return
  for _ in 0..step.units { @receive(edit position, index) }
}

// The air in the reef that could still come out of it. A plain ledge never gives any up.
pub fn Forecast.loose_air(self, position: [Int]) -> Int {
  var total = 0
  for index, states in @states {
    pocket = states[position[index]].pocket
    if pocket.kind != :fixed { total += pocket.held }
  }

  total
}

// No two positions have the same number.
pub fn Forecast.number_of(self, position: [Int]) -> Int {
  var number = 0
  for index, states in @states { number = number * states.size + position[index] }

  number
}
