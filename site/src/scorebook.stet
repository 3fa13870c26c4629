// The scores that are kept in the browser. Only this file can change them.
import storage
import ./game { Game }
import ./scores { Scores }

live saved = storage.slot("mattress-scores", Scores())
pub live scores = @saved.value

pub fn save_if_won(game: Game) {
  win = game.win() else return
  @saved.change(it => it.record(win))
}
