// What the visitor has to know about the keeping of their work.
import ../keeper
import ../world

// This is there even when it's empty, so that a screen reader hears what's added to it.
pub view Notices() {
  <div class="notices" role="status">
    if world.was_unreadable {
      <p class="alert warning">"Your earlier work couldn't be read, so this is a fresh start."</p>
    }
    match keeper.standing {
      :kept => {}
      :refused => <p class="alert warning">
        "This work isn't being kept, since the browser's storage is full or turned off."
      </p>
      :displaced => <p class="alert warning">
        "This work isn't being kept, since another tab has taken over. Move a dial or a post to keep it instead."
      </p>
    }
  </div>
}
