// The scores that are kept in the browser. Only this file can change them.
import storage
import ./game { Game }
import ./scores { Scores }

live saved = storage.slot("mattress-scores", Scores())
pub live scores = @saved.value

pub fn save_if_won(game: Game) {
  if game.bed.outcome() == :settled { @saved.change(it => it.record(game)) }
}
