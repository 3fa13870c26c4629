import json { Json }
import ./night { Night }
import ./nights { nights }

// The fewest flops that each night has been won in, by its title.
pub data Scores { best: Map<Text, Int> = Map() }
Scores is Json

pub fn Scores.record(edit self, title: Str, flops: Int) {
  claim @best.get(title) == min(flops, (old @best).get(title) else flops)
  claim every other, best in old @best { other == title or @best.get(other) == best }

  @best[title] = min(flops, @best.get(title) else flops)
}

pub fn Scores.stars(self, night: Night) -> Int {
  @best.get(night.title).map(flops => night.stars_for(flops)) else 0
}

pub fn Scores.total_stars(self) -> Int { nights.sum(night => @stars(night)) }

// The first night that hasn't been won, if there is one.
pub fn Scores.first_unwon(self) -> Int? { nights.find_where(night => not @best.has(night.title)) }
