import json { Json }
import ./game { Win }
import ./night { Night }
import ./nights { nights }

// The fewest flops that each night has been won in, by its title.
pub type Scores { best: Map<Text, Int> = Map() }
  // A win is never forgotten, and a best score never gets worse.
  claim every method {
    every title, best in old @best { @best.get(title) is some(now) and now <= best }
  }

pub Scores is Json

pub fn Scores.new() -> Scores { Scores {} }

// A Game's flops always lead to its bed, so the score is that of a real win.
pub fn Scores.record(edit self, win: Win) {
  spec won = nights[win.game.index].title
  spec made = win.game.flops.size
  claim @best.get(won) == min(made, (old @best).get(won) else made)
  claim every other: Text { other == won or @best.get(other) == (old @best).get(other) }

  (title, flops) = (win.game.night().title, win.game.flops.size)
  @best[title] = min(flops, @best.get(title) else flops)
}

pub fn Scores.stars(self, night: Night) -> Int {
  @best.get(night.title).map(flops => night.stars_for(flops)) else 0
}

pub fn Scores.total_stars(self) -> Int { nights.sum(night => @stars(night)) }

// The first night that hasn't been won, if there is one.
pub fn Scores.first_unwon(self) -> Int? { nights.find_where(night => not @best.has(night.title)) }
