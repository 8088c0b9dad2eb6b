// The seabed is a stack of drawings, so that the browser only repaints those that have changed.
import ../rules/ground
import ../world
import ./cargo
import ./hagfish { Hagfish }
import ./mosaics

pub view Stage() {
  <div class="stage">
    <Layer aria-hidden="true"><mosaics.Seabed/><mosaics.Face/></Layer>
    <Layer aria-hidden="true"><mosaics.Irises/></Layer>
    <Layer role="img" aria-label="A mosaic of a whale"><mosaics.Whale/></Layer>
    <Layer aria-hidden="true"><mosaics.Settled/></Layer>
    <div class="gloom"></div>
    <Layer role="img" aria-label="A hagfish">
      <cargo.Loosened/>
      <Hagfish body={world.body} slime={world.tuning.slime}/>
      <cargo.Carried/>
      <cargo.Drifting/>
    </Layer>
  </div>
}

view Layer(children: view(), ...svg) {
  <svg viewBox="0 0 {ground.seabed.right} {ground.seabed.bottom}" ...>children()</svg>
}
