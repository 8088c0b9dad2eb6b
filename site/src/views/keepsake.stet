// The mosaic as an SVG file to keep. The hagfish is left out, so the tiles that it's carrying are
// shown back in the whale, and those that are adrift are shown where they'll land.
import ../mosaics/face
import ../mosaics/seabed
import ../mosaics/whale
import ../rules/ground
import ../world
import ./ink { Patch }
import ./mosaics

pub fn svg_file() -> Text {
  left = world.ledger.unshed().map(tile => world.picture.tiles[tile])
  thrown = List.filled_by(world.throws.size, i => i)
  iris = """
    <circle cx="{face.eyes[0].x}" cy="{face.eyes[0].y}" r="{face.iris_radius}"/>
    {paths(ink.at_home(face.lay_iris()))}
    """

  """
    <svg xmlns="http://www.w3.org/2000/svg" viewBox="0 0 {ground.seabed.right} {ground.seabed.bottom}">
    <rect width="100%" height="100%" fill="{mosaics.dark_mortar}"/>
    <g id="seabed">{paths(ink.at_home(seabed.lay()))}</g>
    <path d="{ink.polygon(face.window)}" fill="{mosaics.warm_mortar}"/>
    <g id="face">{paths(ink.at_home(face.lay()))}</g>
    {iris}
    <g transform="translate({ink.pair(face.eyes[1] - face.eyes[0])})">{iris}</g>
    <path d="{ink.dots(left.map(tile => tile.home.at))}" stroke="{mosaics.dark_mortar}"
      stroke-width="{2.0 * whale.mortar_reach}" stroke-linecap="round"/>
    <g id="whale">{paths(ink.at_home(left))}</g>
    <g id="floor">{paths(mosaics.settled_patches(thrown))}</g>
    </svg>
    """
}

fn paths(patches: [Patch]) -> Text {
  var text = ""
  for patch in patches {
    fill = "hsl({patch.stone.hue}, {patch.stone.saturation}%, {patch.lightness()}%)"
    text.add("<path d=\"{patch.path}\" fill=\"{fill}\"/>")
  }

  text
}
