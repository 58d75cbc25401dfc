// The wrecks, in the order that they're played.
import ./arch { Arch }
import ./boat { Ends }
import ./pocket { Pocket }
import ./space { Point }
import ./wreck { Wreck }

pub const wrecks: List<Wreck> = [
  Wreck {
    name: "Puddle Duck",
    tip: "Puff under each end of the boat. The ledge has to fill before it spills any air upward.",
    mast_x: 450,
    load: Ends { bow: 6, stern: 5 },
    dolphin: Point { x: 440, y: 630 },
    reef: [Pocket(arch((510, 470), (580, 440), (670, 500)), held: 1)],
  },
]

type Place = (Int, Int)

fn point(place: Place) -> Point { Point { x: place.0, y: place.1 } }

fn arch(left: Place, crown: Place, right: Place) -> Arch {
  Arch { left: point(left), crown: point(crown), right: point(right) }
}
