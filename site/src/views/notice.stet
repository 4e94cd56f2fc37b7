// Says why a returning player has a new game.
import icons { Icon }
import ../state/save

// A toast would lie over the deck or the clerk's button on a phone, so this has a row of its own.
pub view Notice() {
  if not save.shows_loss { return }

  <div class="notice alert warning">
    <p role="alert">"Your saved game couldn't be read, so this is a new one."</p>
    <button class="ghost icon small" aria-label="Dismiss" on.click={save.dismiss_loss()}>
      <Icon name={icons.x}/>
    </button>
  </div>
}
