// The banner at the foot of the bed, for when a night is won or lost.
import icons { Icon }
import ./choosing
import ./fortnight { nights }
import ./play
import ./playback
import ./scores { stars_for }
import ./session
import ./sight
import ./stars { Stars }
import ./words

pub view Ending(on.show_nights) {
  if playback.playing is none and not session.is_making {
    match session.game.bed.outcome() {
      :unsettled => {}
      :settled => <Won on.show_nights={on.show_nights()}/>
      :woken => <Lost/>
    }
  }
}

view Won(on.show_nights) {
  (par, flops) = (session.game.puzzle.par(), session.game.flops.size)

  <section id="ending" class="ending" role="alert" on.mount={sight.show_banner()}>
    <div>
      <h2>"Good night, everyone " <Stars count={stars_for(flops, par)}/></h2>
      <p>
        "Settled in {flops.with_noun("flop", "flops")}. "
        if flops <= par { "It can't be done in fewer." } else { "It can be done in {par}." }
      </p>
    </div>
    match session.game.puzzle {
      :dealt(night) => <NextNight on.click={choosing.choose_dealt(night.deal.next())}/>
      :fortnight(index) if index + 1 < nights.size => <NextNight
        on.click={choosing.choose(:fortnight(index + 1))}
      />
      :fortnight(_) => <button class="primary" autofocus on.click={on.show_nights()}>
        "See your fortnight"
      </button>
    }
  </section>
}

view NextNight(...button) {
  <button class="primary" autofocus ...>"Next night" <Icon name={icons.arrow_right}/></button>
}

view Lost() {
  woken = session.game.bed.woken()

  <section id="ending" class="ending lost" role="alert" on.mount={sight.show_banner()}>
    <div>
      <h2>"You woke {words.names(woken)}!"</h2>
      <p>
        if woken.first() is some(who) { {words.complaint(who)} }
      </p>
    </div>
    <button class="primary" autofocus on.click={play.take_back()}>
      <Icon name={icons.undo_2}/>"Take it back"
    </button>
  </section>
}
