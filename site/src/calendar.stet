// The fortnight of nights, to pick from.
import icons { Icon }
import widgets/dialog
import ./nights { nights }
import ./play
import ./scorebook

pub view Calendar(on.close) {
  scores = scorebook.scores

  <dialog.Dialog class="calendar" aria-label="Nights" on.close={on.close()}>
    <header>
      <h2>"Your fortnight"</h2>
      <button class="ghost icon" aria-label="Close" on.click={on.close()}>
        <Icon name={icons.x}/>
      </button>
    </header>
    <p class="total">
      "{scores.total_stars()} of {3 * nights.size} stars."
      if scores.first_unwon() is none {
        " You've slept through every night. Time to buy a bigger bed."
      }
    </p>
    <ol>
      for index, night in nights key index {
        is_open = play.game.puzzle == :fortnight(index)

        <li>
          <button
            class="plain"
            id="night-{index + 1}"
            aria-current={if is_open { "true" } else { "false" }}
            autofocus={is_open}
            on.click={
              play.choose_night(:fortnight(index))
              on.close()
            }
          >
            <strong>{index + 1}</strong>
            <span class="title">{night.title}</span>
            <Stars count={scores.stars(night)}/>
          </button>
        </li>
      }
    </ol>
  </dialog.Dialog>
}

pub view Stars(count: Int) {
  <span class="stars" role="img" aria-label="{count} of 3 stars">
    for star in 1..=3 {
      <span class.earned={star <= count}><Icon name={icons.star}/></span>
    }
  </span>
}
