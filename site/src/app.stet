import widgets/dialog
import ./keeper
import ./rules/scene { Scene }
import ./views/account { Account }
import ./views/buttons { Buttons }
import ./views/dials { Dials }
import ./views/marks { Planning }
import ./views/notices { Notices }
import ./views/ring { Reading }
import ./views/stage { Stage }
import ./world

// A new scene is the one thing that takes tiles back from the floor, so the visitor is asked first.
claim before world.start_over() { dialog.confirm returned true }
claim never uses Scene.new except [world.open, world.start_over]

// The opening scene and kept work would take tiles back too, so they're only for opening the page.
claim never uses world.opening_scene except [world.open]
claim never uses Scene.recall except [world.open]
claim never uses Storage.get except [world.open, keeper.take_over, keeper.keep]

view Page() {
  <main class="dark" on.keydown.escape={world.pick(none)}>
    <div class="tank"><Stage/></div>
    <aside class="panel">
      <header>
        <h1>"The Knot That Eats Mosaics"</h1>
        <p>
          "A hagfish is taking a whale apart. Drag the posts to shape what it lays down. Press the whale to choose where it eats, or a laid tile to read its ring."
        </p>
      </header>
      <Notices/>
      <Planning/>
      <Reading/>
      <Dials/>
      <Account/>
      <Buttons/>
    </aside>
    <dialog.ConfirmDialog/>
  </main>
}
