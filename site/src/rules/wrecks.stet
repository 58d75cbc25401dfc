// The wrecks, in the order that they're played. An arch is written as its left lip, its crown and
// its right lip.
import ./arch { Arch }
import ./boat { Ends }
import ./current { Current }
import ./pocket { Pocket }
import ./space { Point, Side }
import ./wreck { Effort, Wreck }

pub const wrecks: List<Wreck> = [
  Wreck {
    name: "Puddle Duck",
    tip: "Send air up under both ends of the boat. A ledge has to fill before it spills any.",
    mast_x: 450,
    load: Ends { bow: 6, stern: 5 },
    par: Effort { breaths: 2, air: 12 },
    dolphin: point((440, 630)),
    reef: [ledge((510, 470), (580, 440), (670, 500), held: 1)],
  },
  Wreck {
    name: "Marigold",
    tip: "Big puffs don't carry far, so let the rock do the carrying. Follow the arrows.",
    mast_x: 620,
    load: Ends { bow: 10, stern: 8 },
    par: Effort { breaths: 3, air: 25 },
    dolphin: point((160, 635)),
    reef: [
      ledge((70, 530), (150, 465), (230, 490), held: 3),
      ledge((230, 490), (300, 415), (380, 440), held: 2),
      ledge((380, 440), (450, 360), (530, 382), held: 1),
      slope((340, 600), (640, 535)),
      ledge((585, 450), (650, 395), (720, 420), held: 1),
    ],
  },
  Wreck {
    name: "Fair Share",
    tip: "Two lips at the same height take turns. But her cargo has slid into the bow.",
    mast_x: 480,
    load: Ends { bow: 14, stern: 7 },
    par: Effort { breaths: 3, air: 29 },
    dolphin: point((480, 640)),
    reef: [
      ledge((405, 430), (480, 395), (555, 430), held: 5),
      slope((435, 540), (270, 495)),
      slope((525, 540), (690, 495)),
      ledge((190, 420), (265, 365), (345, 390), held: 1),
    ],
  },
  Wreck {
    name: "Oyster Girl",
    tip: "A shell keeps everything until it's full, and then tips the whole load at once.",
    mast_x: 430,
    load: Ends { bow: 11, stern: 15 },
    par: Effort { breaths: 3, air: 22 },
    dolphin: point((430, 635)),
    reef: [
      shell((295, 472), (360, 440), (424, 490), held: 4),
      shell((436, 490), (500, 425), (565, 467), held: 2),
    ],
  },
  Wreck {
    name: "Wandering Star",
    tip: "A current sweeps air sideways. The deeper you puff in it, the farther the air goes.",
    mast_x: 630,
    load: Ends { bow: 12, stern: 13 },
    par: Effort { breaths: 4, air: 30 },
    dolphin: point((190, 640)),
    reef: [
      ledge((170, 420), (245, 385), (330, 445), held: 2),
      ledge((330, 445), (405, 385), (490, 412), held: 2),
      ledge((520, 470), (590, 415), (670, 445), held: 1),
    ],
    currents: [current((90, 520), (720, 590), :right)],
  },
  Wreck {
    name: "Old Grumble",
    tip: "A swollen pufferfish closes its lip. It swells or shrinks after every breath.",
    mast_x: 420,
    load: Ends { bow: 14, stern: 10 },
    par: Effort { breaths: 4, air: 33 },
    dolphin: point((420, 640)),
    reef: [
      guarded((345, 405), (415, 385), (495, 428), :left, is_puffed: true, held: 3),
      slope((375, 545), (210, 500)),
      slope((465, 545), (630, 500)),
      ledge((545, 385), (630, 355), (715, 415), held: 0),
    ],
  },
  Wreck {
    name: "Domino",
    tip: "These shells have been filling for years. It wouldn't take much.",
    mast_x: 270,
    load: Ends { bow: 13, stern: 14 },
    par: Effort { breaths: 3, air: 25 },
    dolphin: point((745, 645)),
    reef: [
      shell((650, 542), (710, 515), (775, 565), held: 3),
      shell((525, 462), (595, 427), (670, 484), held: 5),
      shell((390, 372), (465, 332), (545, 389), held: 6),
      slope((500, 530), (250, 470)),
      ledge((165, 395), (230, 370), (305, 420), held: 1),
    ],
    currents: [current((200, 565), (620, 615), :left)],
  },
  Wreck {
    name: "Twin Sisters",
    tip: "One sister swells as the other shrinks. The order of your breaths matters.",
    mast_x: 450,
    load: Ends { bow: 17, stern: 12 },
    par: Effort { breaths: 4, air: 32 },
    dolphin: point((450, 645)),
    reef: [
      guarded((250, 545), (340, 500), (415, 520), :right, is_puffed: true, held: 4),
      guarded((485, 520), (560, 500), (650, 545), :left, is_puffed: false, held: 2),
      ledge((380, 410), (450, 378), (520, 410), held: 2),
      shell((180, 420), (245, 365), (315, 398), held: 3),
      slope((580, 420), (720, 380)),
    ],
  },
  Wreck {
    name: "Grand Duchess",
    tip: "She's the heaviest of them all. Make the whole reef work for you.",
    mast_x: 560,
    load: Ends { bow: 17, stern: 16 },
    par: Effort { breaths: 4, air: 30 },
    dolphin: point((170, 650)),
    reef: [
      guarded((130, 532), (200, 512), (275, 556), :left, is_puffed: true, held: 9),
      shell((60, 460), (125, 405), (195, 438), held: 3),
      ledge((185, 385), (320, 340), (425, 354), held: 3),
      shell((330, 490), (410, 435), (490, 470), held: 1),
      ledge((530, 490), (600, 435), (680, 462), held: 2),
    ],
    currents: [current((305, 550), (760, 615), :right)],
  },
]

type Place = (Int, Int)

fn point(place: Place) -> Point { Point { x: place.0, y: place.1 } }

fn arch(left: Place, crown: Place, right: Place) -> Arch {
  Arch { left: point(left), crown: point(crown), right: point(right) }
}

fn ledge(left: Place, crown: Place, right: Place, held: Size) -> Pocket {
  Pocket(arch(left, crown, right), held: held)
}

fn slope(low: Place, high: Place) -> Pocket {
  Pocket(if low.0 < high.0 { arch(low, high, high) } else { arch(high, high, low) })
}

fn shell(left: Place, crown: Place, right: Place, held: Size) -> Pocket {
  Pocket(arch(left, crown, right), held: held, kind: :shell)
}

fn guarded(
  left: Place,
  crown: Place,
  right: Place,
  fish: Side,
  is_puffed: Bool,
  held: Size,
) -> Pocket {
  Pocket(arch(left, crown, right), held: held, kind: :guarded(fish, is_puffed))
}

fn current(top_left: Place, bottom_right: Place, toward: Side) -> Current {
  Current { top_left: point(top_left), bottom_right: point(bottom_right), toward }
}
