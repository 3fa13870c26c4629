import ./panel { Briefing, Controls }
import ./stage { Stage }

view Page() {
  <div class="room dark">
    <header><h1>"Everyone on One Mattress"</h1></header>
    <main>
      <Briefing/>
      <Stage/>
      <Controls/>
    </main>
  </div>
}
