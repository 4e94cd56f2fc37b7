// Says why a returning player has a new game.
import icons { Icon }
import ../state/desk

// A toast would lie over the deck or the clerk's button on a phone, so this has a row of its own.
pub view Notice() {
  if not desk.shows_lost_save { return }

  <div class="notice alert warning">
    <p role="alert">"Your saved game couldn't be read, so this is a new one."</p>
    <button class="ghost icon small" aria-label="Dismiss" on.click={desk.dismiss_lost_save()}>
      <Icon name={icons.x}/>
    </button>
  </div>
}
