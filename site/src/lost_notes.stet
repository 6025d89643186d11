import ./game

// This isn't a toast, since it may stay for long, and a toast would cover a hint or the map.
pub view LostNotes() {
  <div role="alert">
    if game.has_lost_notes {
      <p class="alert warning">
        <span>"Your notes couldn't be read, so the nights start afresh."</span>
        <button class="small" on.click={game.dismiss_lost_notes()}>"Dismiss"</button>
      </p>
    }
  </div>
}
