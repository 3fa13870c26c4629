import icons { Icon }
import ./calendar { Calendar }
import ./ending { Ending }
import ./panel { Briefing, Controls }
import ./stage { Stage }

var shows_nights = false

view Page() {
  <div class="room dark">
    <header>
      <h1>"Everyone on One Mattress"</h1>
      <button class="ghost" aria-label="Nights" on.click={@shows_nights = true}>
        <Icon name={icons.calendar_days}/>
        <span class="wide-only">"Nights"</span>
      </button>
    </header>
    <main>
      <Briefing/>
      <Stage><Ending on.show_nights={@shows_nights = true}/></Stage>
      <Controls/>
    </main>
    if @shows_nights { <Calendar on.close={@shows_nights = false}/> }
  </div>
}
