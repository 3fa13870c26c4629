// The fortnight and the dealt nights, to pick from.
import icons { Icon }
import widgets/dialog
import ./choosing
import ./deal { Deal, Kind, last_number, number_from }
import ./fortnight { nights }
import ./scorebook
import ./squares
import ./stars { Stars }

pub view Calendar(on.close) {
  scores = scorebook.scores

  <dialog.Dialog class="calendar" aria-label="Nights" on.close={on.close()}>
    <header>
      <h2>"Your fortnight"</h2>
      <button class="ghost icon" aria-label="Close" on.click={on.close()}>
        <Icon name={icons.x}/>
      </button>
    </header>
    <p class="total">
      "{scores.total_stars()} of {3 * nights.size} stars."
      if scores.first_unwon() is none {
        " You've slept through every night. Time to buy a bigger bed."
      }
    </p>
    <ol>
      for index, night in nights key index {
        is_open = choosing.current == :fortnight(index)

        <li>
          <button
            class="plain"
            id="night-{index + 1}"
            aria-current={if is_open { "true" } else { "false" }}
            autofocus={is_open}
            on.click={
              choosing.choose(:fortnight(index))
              on.close()
            }
          >
            <strong>{index + 1}</strong>
            <span class="title">{night.title}</span>
            <Stars count={scores.stars(night.title, night.par())}/>
          </button>
        </li>
      }
    </ol>
    <h3>"Dealt nights"</h3>
    <div class="kinds">
      for kind in Kind.all { <KindRow kind={kind} on.close={on.close()}/> }
    </div>
  </dialog.Dialog>
}

view KindRow(kind: Kind, on.close) {
  live progress = scorebook.scores.progress(kind)
  live is_open = choosing.current?.deal()?.kind == kind
  var typed = "{@progress.first_unwon else 1}"
  var is_refused = false
  var is_by_key = true

  fn choose() {
    number = number_from(@typed.trim()) else {
      @is_refused = true
      Window.scroll_into_view("kind-{kind.name}")
      return
    }

    choosing.choose_dealt(Deal { kind, number })
    on.close()
    if @is_by_key { squares.take_focus() }
  }

  <form
    id="kind-{kind.name}"
    aria-label={kind.label}
    aria-current={if @is_open { "true" } else { "false" }}
    tabindex="-1"
    autofocus={@is_open}
    on.submit={choose()}
  >
    <div class="about">
      <h4>{kind.label}</h4>
      <p>
        "Par {kind.par} · {@progress.won.with_commas()} won · "
        {@progress.stars.with_noun("star", "stars")}
      </p>
    </div>
    <input
      inputmode="numeric"
      autocomplete="off"
      aria-label="{kind.label} number"
      aria-invalid={@is_refused}
      value={edit @typed}
      on.input={@is_refused = false}
    />
    // Enter in the field clicks this too, and a key's click counts none.
    <button aria-label="Play {kind.label}" on.click={@is_by_key = event.click_count == 0}>
      "Play"
    </button>
    if @is_refused {
      <p class="refusal" role="alert">"Pick a number from 1 to {last_number}."</p>
    }
  </form>
}
