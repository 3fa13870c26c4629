import ./bed { Bed }
import ./grid { Square }
import ./night { Night }
import ./nights { nights }
import ./turn { Turn, flop_onto }

// A night that's being played. `index` is its place in the fortnight.
pub type Game { pub readonly index: Int, pub readonly bed: Bed, pub readonly flops: List<Square> }

pub fn Game.new(index: Int) -> Game { Game { index, bed: nights[index].bed(), flops: [] } }

pub fn Game.night(self) -> Night { nights[@index] }

pub fn Game.flop(edit self, square: Square) -> Turn? {
  claim result == flop_onto(old @bed, square)
  claim match result {
    some(turn) => @bed == turn.after() and @flops == old @flops + [square]
    none => identical(self, old self)
  }

  turn = try flop_onto(@bed, square)
  @bed = turn.after()
  @flops.push(square)
  turn
}
