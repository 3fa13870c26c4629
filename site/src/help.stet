import icons { Icon }
import widgets/dialog
import widgets/shortcuts
import ./commands { commands }

pub view Help(on.close) {
  <dialog.Dialog class="help" aria-label="How to play" on.close={on.close()}>
    <header>
      <h2>"How to play"</h2>
      <button class="ghost icon" aria-label="Close" on.click={on.close()}>
        <Icon name={icons.x}/>
      </button>
    </header>
    <p>
      "Get every head onto a pillow and keep the two squares marked YOU clear, in few flops "
      "and without waking anyone. Point at an empty square to see what a flop would do, and click "
      "to make it. With a finger or a pen, tap once to look and again to flop."
    </p>
    <div class="rules">
      <Rule title="1. You flop">
        "Everyone in the eight squares around you is bumped, and the light ones bounce straight "
        "away. If they fly into someone, they stop, and that sleeper is bumped too."
      </Rule>
      <Rule title="2. They roll">
        "Heaviest first, each sleeper rolls once to the deepest free square beside them, if it's "
        "deeper than their own. Ties go up, then left, right and down. A pillow holds them still, "
        "and a sleeper who has just woken doesn't roll."
      </Rule>
      <Rule title="The sag">
        "A sleeper sags their own square by three times their weight, squares one step away by "
        "twice, and two steps away by once. A square's number adds up everyone."
      </Rule>
      <Rule title="Bumps and the blanket">
        "The number above a sleeper is how many more bumps will wake them. Nobody under the "
        "blanket feels one, but every roll drags the blanket a square the same way."
      </Rule>
    </div>
    <Rule title="Waiting">
      "Wait lets everyone roll with nobody bumped or bounced, and counts as one flop. Point at it "
      "to see what it would do. You can't wait if nobody would roll, or on the rare bed where every "
      "empty square is beside someone and a wait would be a shortcut."
    </Rule>
    <section class="forecast">
      <h3>"The forecast"</h3>
      <ul>
        <li>
          "An " <b>"orange arrow"</b> " is a bounce, and a " <b>"green arrow"</b> " is a roll."
        </li>
        <li>
          "A " <b>"yellow burst"</b> " is a hit. Its arrow comes from the sleeper who flies, and "
          "points at the one they fly into."
        </li>
        <li>"A " <b>"faint face"</b> " is where that sleeper would end up."</li>
        <li>"The " <b>"dotted outline"</b> " is where the blanket would end up."</li>
        <li>
          "A tag of " <b>"−1"</b> " is on anyone who would be bumped, or " <b>"wakes!"</b>
          " if that bump would wake them."
        </li>
      </ul>
    </section>
    <Rule title="Dealt nights">
      "Under the fortnight, Nights deals more: Calm has par 2, Restless par 3 and Rowdy par 4, with "
      "someone one bump from waking. Each kind is numbered from 1 to 9999, and a name is the same bed "
      "for everyone, so Copy link shares it. It can always be won at par, and never in fewer. "
      "Its stars are kept apart from the fortnight's."
    </Rule>
    <div class="keys wide-only">
      <Rule title="Keys">"Tab to the bed, aim with the arrow keys, and flop with Enter."</Rule>
      <shortcuts.Sheet commands={commands}/>
    </div>
  </dialog.Dialog>
}

view Rule(title: Str, children: view()) {
  <section>
    <h3>{title}</h3>
    <p>children()</p>
  </section>
}
