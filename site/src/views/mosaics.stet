// The tiles that are lying still, from the lowest layer to the highest.
import ../hand
import ../mosaics/face
import ../mosaics/seabed
import ../mosaics/whale
import ../world
import ./ink { Patch }
import ./tiles { Tiles }

pub const dark_mortar: Literal = "#070d14"
pub const warm_mortar: Literal = "#24130f"

pub view Seabed() { <Tiles patches={ink.at_home(seabed.lay())}/> }

pub view Face() {
  <path d={ink.polygon(face.window)} fill={warm_mortar}/>
  <Tiles patches={ink.at_home(face.lay())}/>
}

pub view Irises() {
  live iris = ink.at_home(face.lay_iris())
  live glance = face.glance(hand.hovering else world.body.head())

  <clipPath id="sockets">
    <path d={face.sockets.map(socket => ink.polygon(socket)).join("")}/>
  </clipPath>
  <g clip-path="url(#sockets)">
    for i, eye in face.eyes key i {
      <g class="iris" transform="translate({ink.pair(eye - face.eyes[0] + @glance)})">
        <circle cx={face.eyes[0].x} cy={face.eyes[0].y} r={face.iris_radius} fill={dark_mortar}/>
        <Tiles patches={@iris}/>
      </g>
    }
  </g>
}

pub view Whale() {
  live left = world.ledger.picture
  live tiles = @left.map(tile => world.picture.tiles[tile])

  <path
    d={ink.dots(@tiles.map(tile => tile.home.at))}
    stroke={dark_mortar}
    stroke-width={2.0 * whale.mortar_reach}
    stroke-linecap="round"
  />
  <Tiles class="in-picture" patches={ink.at_home(@tiles)}/>
}

// The floor is drawn in batches, so that a tile's landing only redraws the last of them.
const batch_size = 150

pub view Settled() {
  for from in 0..world.landed by batch_size {
    <Batch from={from} to={min(from + batch_size, world.landed)}/>
  }
}

view Batch(from: Int, to: Int) {
  <Tiles class="settled" patches={settled_patches(List.filled_by(to - from, i => from + i))}/>
}

// The tiles of these throws, each on its spot.
pub fn settled_patches(throws: [Int]) -> List<Patch> {
  var patches = List<Patch>()
  for i in throws {
    ink.add_tile(edit patches, world.picture.tiles[world.ledger.floor[i]], world.throws[i].to)
  }

  patches
}
