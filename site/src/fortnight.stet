// The fourteen nights of the fortnight. sketch.stet says how to read a sketch.
import ./bed { Bed, Blanket }
import ./grid { Square }
import ./sketch

// One of the fourteen. `solution` names the flops of a shortest way to win it.
pub data FortnightNight {
  title: Text,
  lesson: Text,
  sketch: Text,
  blanket: Blanket,
  solution: Text,
}

pub fn FortnightNight.bed(self) -> Bed { sketch.bed_from(@sketch, @blanket) }

pub fn FortnightNight.route(self) -> List<Square> {
  @solution.words().list().map(name => grid.square_named(name) else panic("there's no such square"))
}

// The fewest flops that can win it.
pub fn FortnightNight.par(self) -> Int { @solution.words().list().size }

pub const nights: List<FortnightNight> = [
  FortnightNight {
    title: "Lights out",
    lesson: "Flop next to someone light and they bounce straight away from you. Then everyone "
      + "without a pillow rolls downhill.",
    sketch: """
      (.)  (.)  (D)  [.]  (M)  (.)  (.)
       C    .    B    .    P    .    O
       .    .    .    .    .    .    .
       .    .    .    .    .    .    .
       .    .    .   (I)   .    .    .
      """,
    blanket: Blanket { column: 1, row: 2 },
    solution: "D2",
  },
  FortnightNight {
    title: "Downhill",
    lesson: "The small numbers are the sag. A sleeper rolls one square to their deepest free "
      + "neighbor, if it's deeper than where they lie.",
    sketch: """
      [.]  (.)  (.)  (.)  (D)  (.)  (.)
       .    O    .    C    .    P    B
       .    .    .    .    .    .    .
       .    .    .    .    .    .    .
       .   (I)   .    .    .   (M)   .
      """,
    blanket: Blanket { column: 0, row: 3 },
    solution: "A2",
  },
  FortnightNight {
    title: "Featherweights",
    lesson: "Pip and the cat fly two squares. The other children and the dog fly one, and the "
      + "parents don't budge.",
    sketch: """
      [.]  (.)  (D)  (B)  (.)  (I)  (.)
       .    .    .    .    P    .    .
       .    C    .    .    .    O    .
       .    .    .    .    .    .    .
       .   (M)   .    .    .   (.)   .
      """,
    blanket: Blanket { column: 0, row: 3 },
    solution: "A3 E2",
  },
  FortnightNight {
    title: "That is my pillow",
    lesson: "Otis has taken your place. A pillow holds a sleeper still, until you bounce them "
      + "off it.",
    sketch: """
      (D)  (.)  [O]  (.)  (B)  (.)  (.)
       .    .    .    .    .    .    C
       .    .    .    P    .    .    .
       .    .    .    .    .    .    .
       .   (M)   .    .    .   (I)   .
      """,
    blanket: Blanket { column: 1, row: 2 },
    solution: "B1 E2",
  },
  FortnightNight {
    title: "Leave well alone",
    lesson: "A flop that touches nobody still lets everyone roll.",
    sketch: """
      (.)  (B)  (M)  (.)  (D)  (.)  [.]
       I    .    .    O    .    .    .
       .    .    .    C    .    .    .
       .    .    P    .    .    .    .
       .    .   (.)   .   (.)   .    .
      """,
    blanket: Blanket { column: 2, row: 1 },
    solution: "F1 C2",
  },
  FortnightNight {
    title: "Shifting Dad",
    lesson: "Dad is too heavy to bounce. But gather enough weight beside him and even he will "
      + "roll.",
    sketch: """
      (B)  (.)   .   [.]   .   (.)  (M)
       .    .    .    .    .    .    .
      (.)   .    C    .    P    .   (.)
       O    .    .    .    .    .    D
       .    .    .   (I)   .    .    .
      """,
    blanket: Blanket { column: 2, row: 3 },
    solution: "B3 F4",
  },
  FortnightNight {
    title: "Tucked in",
    lesson: "The cat is one bump from waking, but nobody under the blanket feels a thing. Every "
      + "roll drags the blanket along.",
    sketch: """
      (M)  [.]  (.)   O   (.)  (.)  (I)
       .    .    .    .    .    .    .
       .    .    .    C!   .    .    .
       .    .    .    B    .    .    .
       .   (D)  (.)   .    .   (P)   .
      """,
    blanket: Blanket { column: 3, row: 1 },
    solution: "C3 B1",
  },
  FortnightNight {
    title: "One ear open",
    lesson: "Mum thinks she heard something. One bump will wake her, and a flying child counts.",
    sketch: """
      (D)  (.)  (.)   .   (I)  [.]  (O)
       .    M!   .    .    P    .    .
       .    .    .    .    .    .    .
       .    .    .    .    .    .    B
      (.)  (.)   C    .    .   (.)  (.)
      """,
    blanket: Blanket { column: 2, row: 1 },
    solution: "F1 G3 B2",
  },
  FortnightNight {
    title: "Musical pillows",
    lesson: "The heaviest roll first, so they get first pick of the pillows.",
    sketch: """
       .   (.)  (M)  [.]  (.)  (O)   .
       .    P    .    .    .    .    .
       .    .    .    .    .    .    .
       .    .    B    .    C    .    .
       .    .   (D)  (.)  (.)   I    .
      """,
    blanket: Blanket { column: 2, row: 1 },
    solution: "C2 D5 B2",
  },
  FortnightNight {
    title: "The island",
    lesson: "One pillow has drifted out to the middle, and it catches whoever rolls by.",
    sketch: """
      [.]  (.)   M   (.)   .   (D)  (.)
       .    .    .    .    .    .    .
       .    .    O   (.)   .    .    B
       .    C    .    .    I    .    P
      (.)   .   (.)   .   (.)   .   (.)
      """,
    blanket: Blanket { column: 1, row: 1 },
    solution: "B2 E3 D2",
  },
  FortnightNight {
    title: "Teething",
    lesson: "Pip has only just dropped off. Watch where the blanket goes.",
    sketch: """
      (.)  (D)  [.]  (.)  (.)  (.)  (M)
       .    .    .    .    .    I    .
       B    .    .    .    .    .    .
       P!   .    .    O    .    .    .
      (.)   .    .   (.)   C    .   (.)
      """,
    blanket: Blanket { column: 0, row: 1 },
    solution: "G2 C5 D2 A2",
  },
  FortnightNight {
    title: "After the pillow fight",
    lesson: "There are pillows everywhere, and hardly a head on any of them.",
    sketch: """
      (.)   .   (.)   .   (D)   .   [.]
       I    .    M    .    .    .    C
       .   (.)   .   (.)   .   (.)   .
       .    .    .    .    O    B    .
      (.)   .    .   (.)   P    .   (.)
      """,
    blanket: Blanket { column: 0, row: 1 },
    solution: "A1 F5 A4 D2",
  },
  FortnightNight {
    title: "Too much cake",
    lesson: "Nobody is where they should be. Work out what to do about Dad first.",
    sketch: """
      (.)  (.)  (.)  [.]  (.)  (.)  (M)
       .    C    D    .    I    .    .
       .    .    P    .    .    .    .
       .    B    .    .    .    .    .
       O   (.)   .   (.)   .   (.)   .
      """,
    blanket: Blanket { column: 1, row: 3 },
    solution: "B1 B3 C3 A5 A3",
  },
  FortnightNight {
    title: "The thunderstorm",
    lesson: "Everyone came running, and Mum and the cat are on edge. Good luck.",
    sketch: """
      (.)  (M!) (.)  (.)  [O]  (.)  (.)
       .    .    B    D    .    .    .
       .    .    .    .    .    .    .
       .    P    .    I    .    .    C!
       .    .   (.)  (.)  (.)   .    .
      """,
    blanket: Blanket { column: 2, row: 1 },
    solution: "D1 C5 D2 D3 D1",
  },
]
