// The dialog in which the player chooses a night.
import widgets/dialog
import ./game
import ./rules/nights { Night, last_night }
import ./stars { Stars }

pub view Calendar(on.close) {
  fn choose(night: Night) {
    game.go_to(night)
    on.close()
  }

  action start_over() {
    skip if running

    if await dialog.confirm(
      "Start night {game.night} over?",
      detail: "Its messages, {if game.has_mist { "guesses, " } else { "" }}arrows and stars will be rubbed out.",
      accept: "Start over",
      is_destructive: true,
    ) {
      game.start_over()
      await on.close()
    }
  }

  <dialog.Dialog aria-label="Nights at camp" on.close={on.close()}>
    <h2>"Nights at camp"</h2>
    <div class="nights">
      for night in 1..=last_night {
        <button
          class="plain"
          data-night={night}
          aria-current={night == game.night}
          autofocus={night == game.night}
          on.click={choose(night)}
        >
          <strong><span class="sr-only">"Night "</span>{night}</strong>
          if game.stars_for(night) is some(count) {
            <Stars count={count}/>
          } else {
            <span class="muted">"{nights.tent_count(night)} tents"</span>
          }
        </button>
      }
    </div>
    <footer>
      <button class="ghost" on.click={start_over()}>"Start tonight over"</button>
      <button on.click={on.close()}>"Close"</button>
    </footer>
  </dialog.Dialog>
}
