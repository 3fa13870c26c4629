// The panel beside the bed, which says how the night is going.
import icons { Icon }
import ./aim { AimingButton }
import ./choosing
import ./fortnight { nights }
import ./hinting
import ./links { CopyLink }
import ./news
import ./play
import ./press
import ./session
import ./shown
import ./sight
import ./stars { Stars }
import ./words

pub view Briefing() {
  // The key mounts this again for each night, which sight.stet relies on.
  <section class="briefing" key={session.game.puzzle.title()} on.mount={sight.show_night()}>
    match session.game.puzzle {
      :fortnight(index) => {
        <p class="eyebrow">"Night {index + 1} of {nights.size}"</p>
        <h2>{nights[index].title}</h2>
        <p>{nights[index].lesson}</p>
      }
      :dealt(night) => {
        <p class="eyebrow">"A dealt night"</p>
        <h2>{night.deal.title()}</h2>
        <div class="dealt">
          <span>"Your best " <Stars count={shown.best_stars}/></span>
          <CopyLink deal={night.deal}/>
        </div>
      }
    }
  </section>
}

pub view Controls() {
  <section class="controls">
    <p class="score">
      <strong>{session.game.flops.size.with_noun("flop", "flops")}</strong>
      " "
      <span>"Par {session.game.puzzle.par()}"</span>
    </p>
    <Goals/>
    <div class="buttons">
      <button disabled={not play.can_undo} on.click={play.take_back()}>
        <Icon name={icons.undo_2}/>"Undo"
      </button>
      <button disabled={not play.can_undo} on.click={choosing.restart()}>
        <Icon name={icons.rotate_ccw}/>"Restart"
      </button>
      <button disabled={not hinting.can_hint} on.click={hinting.give_hint()}>
        <Icon name={icons.lightbulb}/>
        "Hint"
      </button>
      <WaitButton/>
    </div>
    <p class="news" role="status">{news.text}</p>
  </section>
}

view WaitButton() {
  <AimingButton
    flop={:wait}
    disabled={not play.can_wait}
    on.pointerdown={press.begin_on_wait(event)}
    on.click={press.finish_on_wait(event)}
  >
    <Icon name={icons.hourglass}/>"Wait"
  </AimingButton>
}

view Goals() {
  bed = shown.bed
  (heads, intruders, woken) = (bed.heads_on_pillows(), bed.in_your_space(), bed.woken())

  <ul class="goals">
    <Goal is_met={heads == bed.sleepers.size}>
      "{heads} of {bed.sleepers.size} heads on pillows"
    </Goal>
    <Goal is_met={intruders.is_empty()}>
      if intruders.is_empty() {
        "Your space is clear"
      } else {
        "{words.names(intruders)} in your space"
      }
    </Goal>
    <Goal is_met={woken.is_empty()}>
      if woken.is_empty() { "Everyone is asleep" } else { "{words.names(woken)} woke up" }
    </Goal>
  </ul>
}

view Goal(is_met: Bool, children: view()) {
  <li class.met={is_met}>
    <Icon name={if is_met { icons.circle_check } else { icons.circle_dashed }}/>
    children()
  </li>
}
