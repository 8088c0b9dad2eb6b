import browser
import icons { Icon }
import widgets/dialog
import ../rules/work { Pace }
import ../world
import ./keepsake

action start_over() {
  skip if running

  detail = "Every tile goes back into the picture, so your rosettes will be lost."
  if await dialog.confirm("Mend the whale?", detail: detail, accept: "Mend it") {
    world.start_over()
  }
}

fn save_picture() {
  Files.download(File([keepsake.svg_file()], "hagfish-mosaic.svg", type: "image/svg+xml"))
}

pub view Buttons() {
  <footer class="buttons">
    <div class="segmented" role="group" aria-label="Pace">
      for pace in Pace.all {
        <button aria-pressed={world.pace == pace} on.click={world.set_pace(pace)}>
          {pace.label}
        </button>
      }
    </div>
    <button class="ghost small" on.click={save_picture()}>
      <Icon name={icons.download}/>"Save picture"
    </button>
    <button class="ghost small" on.click={start_over()}>
      <Icon name={icons.rotate_ccw}/>"Start over"
    </button>
  </footer>
}
