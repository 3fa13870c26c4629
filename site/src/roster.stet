// Who's who, with what you need to know about each of them.
import browser
import ./aim
import ./family { Member }
import ./paint/sleepers
import ./shown

pub view Roster() {
  pointed_at = if aim.target is some(:onto(square)) {
    shown.bed.sleeper_at(square)?.who
  } else {
    none
  }

  <section aria-label="The family">
    <h3>"Heaviest rolls first"</h3>
    <ol>
      for who in Member.all {
        <li class.pointed={pointed_at == who}>
          <canvas
            width="160"
            height="160"
            aria-hidden="true"
            on.mount={paint(element, who)}
          ></canvas>
          <span class="name"><strong>{who.label}</strong> " " <small>{who.role}</small></span>
          " "
          <span class="facts">"weighs {who.weight}, {bounciness(who)}"</span>
        </li>
      }
    </ol>
    <p class="legend">
      <span><b class="bumps">"3"</b> "bumps to wake"</span>
      <span><b class="sag">"12"</b> "how far it sags"</span>
    </p>
  </section>
}

fn bounciness(who: Member) -> Text {
  if who.bounce == 0 { "no bounce" } else { "bounces {who.bounce}" }
}

fn paint(canvas: HTMLCanvasElement, who: Member) {
  pen = canvas.get_context("2d") else return
  pen.set_transform(2.1, 0, 0, 2.1, 80, 84)
  sleepers.draw_portrait(pen, who, :cozy, 0.0)
}
