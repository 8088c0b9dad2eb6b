// Where the tiles are, and what the hagfish is doing with them.
import ../rules/engine { Engine }
import ../world

pub view Account() {
  live tally = world.ledger.tally()
  live activity = describe(world.scene.engine)

  <section class="account" aria-label="Where the tiles are">
    <h2>"All {world.ledger.total.with_commas()} tiles"</h2>
    <div class="shares">
      <span class="picture" style.flex-grow={@tally.in_picture}></span>
      <span class="animal" style.flex-grow={@tally.on_animal}></span>
      <span class="floor" style.flex-grow={@tally.on_floor}></span>
    </div>
    <dl>
      <div class="picture"><dt>"In the picture"</dt><dd>{@tally.in_picture.with_commas()}</dd></div>
      <div class="animal"><dt>"On the animal"</dt><dd>{@tally.on_animal.with_commas()}</dd></div>
      <div class="floor"><dt>"On the floor"</dt><dd>{@tally.on_floor.with_commas()}</dd></div>
    </dl>
    <p class="activity">{@activity}</p>
  </section>
}

fn describe(engine: Engine) -> Literal {
  if engine.is_all_flicked() { return "The whale is gone. She was awake all along." }
  if engine.braced() is not none { return "A knot braces against the picture." }
  match engine.train.stroke {
    :prying => "A knot climbs from the tail."
    :wiping => "A knot wipes the catch down to the tip."
  }
}
