import icons { Icon }
import widgets/shortcuts
import ./calendar { Calendar }
import ./choosing
import ./commands { Order, commands }
import ./ending { Ending }
import ./game
import ./help { Help }
import ./hinting
import ./keyboard
import ./links { BrowserCopier, Copier }
import ./nightstand
import ./paint/onlooker { Nobody, Onlooker }
import ./panel { Briefing, Controls }
import ./play
import ./press
import ./roster { Roster }
import ./scorebook
import ./session
import ./sound
import ./squares
import ./stage { Stage }
import ./surface { picture_height, picture_width }

// These claims cover every handler, including any that's added later. Once the page has opened,
// they leave four ways to come by another game: a flop, an undo, a restart or another of the
// fortnight, and a dealt night.
claim never uses game.Game.flop except [
  session.opening_game,
  session.make_kept,
  session.make_chosen,
  session.flop,
]

claim never uses game.Game.new except [
  session.opening_game,
  session.make_kept,
  session.make_chosen,
  session.start_night,
]

claim never uses game.Game.take_back except [session.take_back]

// Hints and the animation can't make a flop. Which events call these functions is only tested.
claim never uses session.flop except [play.flop, play.wait]
claim never uses play.flop except [press.finish_on_square]
claim never uses play.wait except [obey, press.finish_on_wait]
claim never uses press.finish_on_square except [squares.SquareButton]
claim never uses press.finish_on_wait except [panel.WaitButton]

// Nor can they undo one or start a night, which takes obey, opening the page, or a handler in one
// of these views. Nights has to go through the two functions that keep the current night's flops.
claim never uses session.take_back except [obey, Controls, Ending]
claim never uses session.start_night except [choosing.restart, choosing.choose]
claim never uses session.start_dealt except [choosing.choose_dealt]
claim never uses choosing.restart except [obey, Controls]
claim never uses choosing.choose except [Calendar, Ending]
claim never uses choosing.choose_dealt except [Calendar, Ending]
claim never uses session.start_linked except [open_page]
claim never uses session.reopen_dealt except [open_page]

// Nothing else is saved in the browser.
claim never uses Storage.set except [scorebook.save_if_won, nightstand.keep, sound.toggle]

with Onlooker = Nobody {}
with Copier = BrowserCopier {}

type Dialog = nights | help

var open_dialog: Dialog? = none
var keys = shortcuts.Listener()

task open_page {
  if not links.follow() { session.reopen_dealt() }
}

fn obey(order: Order) {
  match order {
    :undo => play.take_back()
    :restart => choosing.restart()
    :hint => hinting.give_hint()
    :wait => play.wait()
    :nights => @open_dialog = :nights
    :sound => sound.toggle()
    :help => @open_dialog = :help
  }
}

view Page() {
  <div
    class="room dark"
    style.--picture-ratio="{picture_width} / {picture_height}"
    on.mount={keyboard.watch_focus()}
    on.keydown={
      order = @keys.press(event, commands) else return

      // Only Undo goes on while its key is held.
      if order == :undo or not event.repeat { obey(order) }
    }
  >
    <header>
      <h1>"Everyone on One Mattress"</h1>
      <button class="ghost" aria-label="Nights" on.click={obey(:nights)}>
        <Icon name={icons.calendar_days}/>
        <span class="wide-only">"Nights"</span>
      </button>
      <button class="ghost" aria-label="Sound" aria-pressed={sound.is_on} on.click={obey(:sound)}>
        <Icon name={if sound.is_on { icons.volume_2 } else { icons.volume_x }}/>
        <span class="wide-only">"Sound"</span>
      </button>
      <button class="ghost" aria-label="How to play" on.click={obey(:help)}>
        <Icon name={icons.circle_question_mark}/>
        <span class="wide-only">"How to play"</span>
      </button>
    </header>
    <main class.making={session.is_making}>
      <Briefing/>
      <Stage><Ending on.show_nights={obey(:nights)}/></Stage>
      <Controls/>
      <Roster/>
    </main>
    if @open_dialog == :nights { <Calendar on.close={@open_dialog = none}/> }
    if @open_dialog == :help { <Help on.close={@open_dialog = none}/> }
  </div>
}
