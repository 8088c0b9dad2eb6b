// The seabed is a stack of drawings, so that the browser only repaints those that have changed.
import ../hand
import ../rules/ground
import ../world
import ./cargo
import ./cursor
import ./dots
import ./hagfish { Hagfish }
import ./lure
import ./marks
import ./mosaics
import ./posts
import ./ring

// This is a little longer than the fade in stage.css.
const fade_time = 3s

pub view Stage() {
  <div class="stage">
    <Layer aria-hidden="true"><mosaics.Seabed/><mosaics.Face/></Layer>
    <Layer aria-hidden="true"><mosaics.Irises/></Layer>
    <Layer role="img" aria-label="A mosaic of a whale, laid over a face whose eyes are open">
      <mosaics.Whale/>
    </Layer>
    <Layer aria-hidden="true">
      if not world.is_all_flicked { <dots.Dots/> }
    </Layer>
    <Layer aria-hidden="true" class.dimmed={world.picked_ring is not none}>
      <mosaics.Settled/>
    </Layer>
    <Layer aria-hidden="true">
      if world.picked_ring is some(picked) { <ring.PickedOut ring={picked}/> }
    </Layer>
    <div class="gloom"></div>
    <Layer
      id="water"
      role="group"
      aria-label={
        if world.is_all_laid { "Still water" } else { "A hagfish, wound around three posts" }
      }
      on.pointerdown={hand.press(event)}
      on.pointermove={hand.move(event)}
      on.pointerup={hand.release(event)}
      on.pointercancel={hand.cancel(event)}
      on.pointerleave={hand.leave()}
    >
      <cargo.Loosened/>
      <lure.Lure/>
      <UntilAllLaid>
        <posts.Stumps/>
        <Hagfish body={world.body} slime={world.tuning.slime}/>
        <cargo.Carried/>
        <cargo.Drifting/>
        <marks.Marks/>
        <posts.PostHandles/>
        <lure.LureHandle/>
        <marks.MarkHandles/>
      </UntilAllLaid>
      <cursor.FloorCursor/>
    </Layer>
  </div>
}

// This goes by the clock and not by the scene, so that a pause can't leave the floor covered.
view UntilAllLaid(children: view()) {
  var has_faded = world.is_all_laid

  task fade {
    restart on world.is_all_laid

    if world.is_all_laid { await sleep(fade_time) }
    @has_faded = world.is_all_laid
  }

  if not @has_faded {
    <g class="until-laid" class.fading={world.is_all_laid}>children()</g>
  }
}

view Layer(children: view(), ...svg) {
  <svg viewBox="0 0 {ground.seabed.right} {ground.seabed.bottom}" ...>children()</svg>
}
