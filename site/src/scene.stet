// What the picture shows at one moment, which may be between two states of the bed.
import ./bed { Bed, Sleeper }
import ./family { Member }
import ./surface { Spot, Surface, middle_of, surface_of }

pub type Mood = cozy | dozing | stirring | startled | awake

// `lift` is their height above the sheet, and `spin` how far they have turned over, in radians.
pub data Figure {
  who: Member,
  spot: Spot,
  mood: Mood,
  bumps_left: Int,
  lift: F64 = 0.0,
  spin: F64 = 0.0,
}

pub fn Figure.is_flying(self) -> Bool { @lift > 1.0 }

// Your height goes from 0, on the sheet, to 1, where you're out of sight.
pub type You = away | flopping(spot: Spot, height: F64) | in_bed(height: F64)

// A fold of the blanket, which stretches part of the way to a rolling sleeper's hand.
pub data Tug { hand: Spot, stretch: F64 }

// `blanket` is the blanket's top left corner.
pub data Scene {
  bed: Bed,
  surface: Surface,
  figures: List<Figure>,
  blanket: Spot,
  you: You,
  tug: Tug? = none,
}

// The lights go down as you climb in, from 0 to 1.
pub fn Scene.darkness(self) -> F64 {
  if @you is :in_bed(height) { 1.0 - height } else { 0.0 }
}

// Each figure is the bed's sleeper, with that sleeper's number.
pub spec fn Scene.shows(self, bed: Bed) -> Bool {
  @bed == bed and @figures.size == bed.sleepers.size and every i, sleeper in bed.sleepers {
    @figures[i].who == sleeper.who and @figures[i].bumps_left == sleeper.bumps_left
  }
}

pub fn still(bed: Bed) -> Scene {
  claim result.shows(bed)
  claim every i, sleeper in bed.sleepers {
    identical(result.figures[i].spot, middle_of(sleeper.square))
  }

  Scene {
    bed,
    surface: surface_of(bed),
    figures: bed.sleepers.map(sleeper => figure_of(sleeper, bed)),
    blanket: Spot { x: F64(bed.blanket.column), y: F64(bed.blanket.row) },
    you: if bed.outcome() == :settled { :in_bed(0.0) } else { :away },
  }
}

fn figure_of(sleeper: Sleeper, bed: Bed) -> Figure {
  mood: Mood = match sleeper.bumps_left {
    0 => :awake
    1 if bed.outcome() != :settled => :stirring
    else => if bed.has_pillow(sleeper.square) { :cozy } else { :dozing }
  }

  Figure { who: sleeper.who, spot: middle_of(sleeper.square), mood, bumps_left: sleeper.bumps_left }
}
