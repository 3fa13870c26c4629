import json { Json }
import ./deal { Deal, Kind, Number, last_number }
import ./game { Win }
import ./night { Night, stars_for }
import ./nights { nights }

// The fewest flops that each night has been won in, by its title.
pub type Scores { best: Map<Text, Int> = Map() }
  // A win is never forgotten, and a best score never gets worse.
  claim every method {
    every title, best in old @best { @best.get(title) is some(now) and now <= best }
  }

pub Scores is Json

pub fn Scores.new() -> Scores { Scores {} }

// A Game's flops always lead to its bed, so the score is that of a real win.
pub fn Scores.record(edit self, win: Win) {
  spec won = win.game.puzzle.title()
  spec made = win.game.flops.size
  claim @best.get(won) == min(made, (old @best).get(won) else made)
  claim every other: Text { other == won or @best.get(other) == (old @best).get(other) }

  (title, flops) = (win.game.puzzle.title(), win.game.flops.size)
  @best[title] = min(flops, @best.get(title) else flops)
}

pub fn Scores.stars(self, night: Night) -> Int {
  @best.get(night.title).map(flops => stars_for(flops, night.par())) else 0
}

pub fn Scores.total_stars(self) -> Int { nights.sum(night => @stars(night)) }

// The first night of the fortnight that hasn't been won, if there is one.
pub fn Scores.first_unwon(self) -> Int? { nights.find_where(night => not @best.has(night.title)) }

pub fn Scores.dealt_stars(self, deal: Deal) -> Int {
  @best.get(deal.title()).map(flops => stars_for(flops, deal.kind.par)) else 0
}

// How far you've got with one kind of dealt night.
pub data Progress { won: Int = 0, stars: Int = 0, first_unwon: Number? = none }

pub fn Scores.progress(self, kind: Kind) -> Progress {
  var progress = Progress {}
  for number in 1..=last_number {
    stars = @dealt_stars(Deal { kind, number })
    progress.stars += stars
    if stars > 0 {
      progress.won += 1
    } else if progress.first_unwon is none {
      progress.first_unwon = number
    }
  }

  progress
}
