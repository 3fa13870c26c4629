// The family, heaviest first, which is the order that they roll in. `bounce` is how many squares a
// flop throws them, and `bumps` is how many it takes to wake them on an ordinary night.
pub table Member | label: Str | role: Str      | weight: Int | bounce: Int | bumps: Int {
  dad            | "Dad"      | "snores"       | 7           | 0           | 4
  mum            | "Mum"      | "one ear open" | 6           | 0           | 2
  ivy            | "Ivy"      | "the teenager" | 5           | 1           | 5
  biscuit        | "Biscuit"  | "the dog"      | 4           | 1           | 3
  otis           | "Otis"     | "aged six"     | 3           | 1           | 3
  pip            | "Pip"      | "the toddler"  | 2           | 2           | 2
  crumpet        | "Crumpet"  | "the cat"      | 1           | 2           | 3
}

// Nobody bounces further than someone lighter.
claim every a: Member {
  every b: Member { a.weight <= b.weight or a.bounce <= b.bounce }
}

// The table really is in order of weight.
claim every a: Member {
  every b: Member { (Int(a) < Int(b)) == (a.weight > b.weight) }
}
