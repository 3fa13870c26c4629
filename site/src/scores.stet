import json { Json }
import ./deal { Deal, Kind, Number, last_number }
import ./fortnight { nights }
import ./game { Win }

// The fewest flops that each night has been won in, by its title.
pub type Scores { best: Map<Text, Int> = Map() }
  // A win is never forgotten, and a best score never gets worse.
  claim every method {
    every title, best in old @best { @best.get(title) is some(now) and now <= best }
  }

pub Scores is Json

pub fn Scores.new() -> Scores { Scores {} }

// A Game's flops always lead to its bed, so the score is that of a real win.
pub fn Scores.record(edit self, win: Win) {
  spec won = win.game.puzzle.title()
  spec made = win.game.flops.size
  claim @best.get(won) == min(made, (old @best).get(won) else made)
  claim every other: Text { other == won or @best.get(other) == (old @best).get(other) }

  (title, flops) = (win.game.puzzle.title(), win.game.flops.size)
  @best[title] = min(flops, @best.get(title) else flops)
}

// A win earns three stars at par, two for up to two flops more, and otherwise one.
pub fn stars_for(flops: Int, par: Int) -> Int {
  if flops <= par { 3 } else if flops <= par + 2 { 2 } else { 1 }
}

// What a night's best score earned, or 0 if it hasn't been won.
pub fn Scores.stars(self, title: Str, par: Int) -> Int {
  @best.get(title).map(flops => stars_for(flops, par)) else 0
}

pub fn Scores.total_stars(self) -> Int { nights.sum(night => @stars(night.title, night.par())) }

// The first night of the fortnight that hasn't been won, if there is one.
pub fn Scores.first_unwon(self) -> Int? { nights.find_where(night => not @best.has(night.title)) }

// How far you've got with one kind of dealt night.
pub data Progress { won: Int = 0, stars: Int = 0, first_unwon: Number? = none }

pub fn Scores.progress(self, kind: Kind) -> Progress {
  var progress = Progress {}
  for number in 1..=last_number {
    stars = @stars(Deal { kind, number }.title(), kind.par)
    progress.stars += stars
    if stars > 0 {
      progress.won += 1
    } else if progress.first_unwon is none {
      progress.first_unwon = number
    }
  }

  progress
}
