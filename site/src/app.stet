import widgets/dialog
import ./views/account { Account }
import ./views/buttons { Buttons }
import ./views/dials { Dials }
import ./views/stage { Stage }

view Page() {
  <main class="dark">
    <div class="tank"><Stage/></div>
    <aside class="panel">
      <header>
        <h1>"The Knot That Eats Mosaics"</h1>
        <p>
          "A hagfish is taking a whale apart. Drag the posts to shape what it lays down, or press the whale to choose where it eats."
        </p>
      </header>
      <Dials/>
      <Account/>
      <Buttons/>
    </aside>
    <dialog.ConfirmDialog/>
  </main>
}
