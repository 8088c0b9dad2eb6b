// What the visitor has to know about the keeping of their work.
import ../keeper
import ../world

// This is there even when it's empty, so that a screen reader hears what's added to it.
pub view Notices() {
  <div class="notices" role="status">
    if world.was_unreadable {
      <Notice id="unreadable">
        "Your earlier work couldn't be read, so this is a fresh start."
      </Notice>
    }
    match keeper.standing {
      :kept => {}
      :refused => <Notice id="refused">
        "This work isn't being kept, since the browser's storage is full or turned off."
      </Notice>
      :displaced => <Notice id="displaced">
        "This work isn't being kept, since another tab has taken over. Move a dial or a post to keep it instead."
      </Notice>
    }
  </div>
}

view Notice(id: Literal, children: view()) {
  // The panel may have been scrolled past it.
  task show {
    // Just after a reload is first drawn, the router scrolls back to where the page had been.
    _ = await Window.next_frame()
    Window.scroll_into_view(id)
  }

  <p id={id} class="alert warning">children()</p>
}
