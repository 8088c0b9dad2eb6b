import ./mosaics/seabed
import ./mosaics/whale
import ./views/ink
import ./views/tiles { Tiles }

view Page() {
  <main>
    <svg viewBox="0 0 1200 940" role="img" aria-label="A mosaic of a whale">
      <Tiles patches={ink.at_home(seabed.lay())}/>
      <Tiles patches={ink.at_home(whale.lay([]).tiles)}/>
    </svg>
  </main>
}
