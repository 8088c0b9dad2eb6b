// The seabed is a stack of drawings, so that the browser only repaints those that have changed.
import ../hand
import ../rules/ground
import ../world
import ./cargo
import ./hagfish { Hagfish }
import ./moorings
import ./mosaics

pub view Stage() {
  <div class="stage">
    <Layer aria-hidden="true"><mosaics.Seabed/><mosaics.Face/></Layer>
    <Layer aria-hidden="true"><mosaics.Irises/></Layer>
    <Layer role="img" aria-label="A mosaic of a whale, laid over a face whose eyes are open">
      <mosaics.Whale/>
    </Layer>
    <Layer aria-hidden="true">
      if not world.is_finished { <moorings.Forecast/> }
    </Layer>
    <Layer aria-hidden="true"><mosaics.Settled/></Layer>
    <div class="gloom"></div>
    <Layer
      id="water"
      role="group"
      aria-label="A hagfish, wound around three posts"
      on.pointerdown={hand.press(event)}
      on.pointermove={hand.move(event)}
      on.pointerup={hand.release(event)}
      on.pointercancel={hand.release(event)}
      on.pointerleave={hand.leave()}
    >
      <cargo.Loosened/>
      <moorings.Lure/>
      <moorings.Stumps/>
      <Hagfish body={world.body} slime={world.tuning.slime}/>
      <cargo.Carried/>
      <cargo.Drifting/>
      <moorings.Handles/>
      <moorings.LureHandle/>
    </Layer>
  </div>
}

view Layer(children: view(), ...svg) {
  <svg viewBox="0 0 {ground.seabed.right} {ground.seabed.bottom}" ...>children()</svg>
}
