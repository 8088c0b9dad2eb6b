import widgets/dialog
import ./rules/scene { Scene }
import ./views/account { Account }
import ./views/buttons { Buttons }
import ./views/dials { Dials }
import ./views/stage { Stage }
import ./world

// A new scene is the one thing that takes tiles back from the floor, so the visitor is asked first.
claim before world.start_over() { dialog.confirm returned true }
claim never uses Scene.new except [world.open, world.start_over]
claim never uses world.opening_scene except [world.open]

view Page() {
  <main class="dark">
    <div class="tank"><Stage/></div>
    <aside class="panel">
      <header>
        <h1>"The Knot That Eats Mosaics"</h1>
        <p>
          "A hagfish is taking a whale apart. Drag the posts to shape what it lays down, or press the whale to choose where it eats."
        </p>
      </header>
      <Dials/>
      <Account/>
      <Buttons/>
    </aside>
    <dialog.ConfirmDialog/>
  </main>
}
