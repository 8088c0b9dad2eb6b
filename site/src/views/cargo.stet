// The tiles that are on the move: being worked loose, riding in slime, or drifting to the floor.
import math { pi }
import ../rules/body
import ../rules/engine
import ../rules/scene { Throw }
import ../rules/tile { Spot }
import ../rules/train { fine }
import ../shapes/plane { Point, ease, heading }
import ../world
import ./ink { Patch }
import ./tiles { Tiles }

// A load waits this far behind the mouth, and each newer one pushes it back by a berth.
const first_berth = 26.0
const berth = 58.0

const pop_ms = 450.0

const seed_spacing = 5.8

// Tiles pack into a collar as seeds do in a sunflower.
fn in_collar(middle: Point, rank: Int) -> Spot {
  angle = F64(rank) * 2.39996
  Spot { at: middle + heading(angle) * (seed_spacing * F64(rank).sqrt()), angle }
}

fn between(from: Spot, to: Spot, part: F64) -> Spot {
  Spot { at: from.at.mix(to.at, part), angle: from.angle + (to.angle - from.angle) * part }
}

// How far the latest load has come from the picture, from 0 to 1.
live popped = ease(F64(world.scene.now_ms - world.scene.pried_ms) / pop_ms)

fn collar_middle(load: Int) -> Point {
  newer = world.ledger.loads.size - 1 - load
  var along = first_berth + berth * max(F64(newer) - 1.0 + @popped, 0.0)
  if world.scene.engine.wiper(load) is some(knot) {
    along = max(along, F64(knot.end() + engine.collar_lead) / F64(fine))
  }

  // A body that cuts its track's corners reaches further along it, and so must a collar.
  world.body.point_at(along * max(world.body.joints[body.link_count].along / F64(body.length), 1.0))
}

fn carried_patches(load: Int, middle: Point) -> List<Patch> {
  part = if load == world.ledger.loads.size - 1 { @popped } else { 1.0 }
  var patches = List<Patch>()
  for rank, number in world.ledger.loads[load] {
    tile = world.picture.tiles[number]
    ink.add_tile(
      edit patches,
      tile,
      between(tile.home, in_collar(middle, rank), part),
      scale: rise(part),
    )
  }

  patches
}

// A tile looks larger in the middle of a hop, when it's nearer to the eye.
fn rise(part: F64) -> F64 { 1.0 + 0.6 * (part * pi).sin() }

pub view Carried() {
  for load, tiles in world.ledger.loads key load {
    middle = collar_middle(load)
    radius = 9.0 + seed_spacing * F64(tiles.size).sqrt() + 0.8 * F64(world.tuning.slime)
    <circle class="collar" cx={middle.x} cy={middle.y} r={radius}/>
    <Tiles class="carried" patches={carried_patches(load, middle)}/>
  }
}

// Where a thrown tile has got to, and how much of its way that is. The water soon slows it.
fn drift(index: Int) -> (Spot, F64) {
  Throw { to, journey } = world.throws[index]
  time = F64(world.scene.now_ms - journey.thrown_ms) / F64(journey.lands_ms - journey.thrown_ms)
  part = 1.0 - (1.0 - time) * (1.0 - time)
  spot = between(in_collar(journey.from, journey.rank), to, part)
  swerve = (to.at - journey.from).perpendicular() * (0.16 * (part * pi).sin())
  (Spot { ..spot, at: spot.at + swerve }, part)
}

fn drifting_patches() -> List<Patch> {
  var patches = List<Patch>()
  for i in world.landed..world.throws.size {
    (spot, part) = drift(i)
    ink.add_tile(edit patches, world.picture.tiles[world.ledger.floor[i]], spot, scale: rise(part))
  }

  patches
}

pub view Drifting() { <Tiles class="drifting" patches={drifting_patches()}/> }

// The tiles under a braced knot brighten as it strains, and a ring spreads when they give.
pub view Loosened() {
  <path
    class="loosened"
    d={ink.dots(world.scene.loosened().map(tile => world.picture.home(tile)))}
    stroke-opacity={0.7 * F64(world.scene.engine.strained_ms) / F64(engine.strain_ms)}
  />
  if @popped < 1.0
      and world.ledger.loads.last() is some(load)
      and load.get(load.size / 2) is some(tile) {
    from = world.picture.home(tile)
    <circle class="pop" cx={from.x} cy={from.y} r={14.0 + 56.0 * @popped} opacity={1.0 - @popped}/>
  }
}
