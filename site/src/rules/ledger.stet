// Where every tile is. A tile is known by its number, from 0 up to the total.
import json { Json }

pub type Ledger {
  pub readonly total: Size,
  pub readonly picture: List<Int>,
  // What the animal carries, with one load for each bite, oldest first.
  pub readonly loads: List<List<Int>>,
  // These are in the order that they left the tail.
  pub readonly floor: List<Int>,
}
  // Each tile is in exactly one place, and no place holds anything else.
  claim every tile: Int {
    @picture.count_of(tile) + @loads.sum(load => load.count_of(tile)) + @floor.count_of(tile)
      == Int(0 <= tile < @total)
  }
  claim @picture.size + @loads.sum(load => load.size) + @floor.size == @total

pub fn Ledger.new(total: Size) -> Ledger {
  claim result.total == total and result.picture.size == total
  claim result.loads.is_empty() and result.floor.is_empty()

  var picture = List<Int>()
  for next in 0..total { picture.push(next) }

  Ledger { total, picture, loads: [], floor: [] }
}

// A ledger's lists as they're kept between visits, which may have been damaged since.
pub data Lists is Json { picture: List<Int>, loads: List<List<Int>>, floor: List<Int> }

pub Ledger is StandIn {
  fn stand_in(self) -> Lists { Lists { picture: @picture, loads: @loads, floor: @floor } }

  fn from_stand_in(take lists: Lists) -> Ledger? {
    var tiles = lists.picture + lists.floor
    for i, load in lists.loads {
      invariant every tile: Int {
        tiles.count_of(tile)
          == lists.picture.count_of(tile)
            + lists.floor.count_of(tile)
            + lists.loads[..i].sum(done => done.count_of(tile))
      }

      tiles.extend(load)
    }

    if tiles.sorted() != Ledger(tiles.size).picture { return none }
    Ledger { total: tiles.size, picture: lists.picture, loads: lists.loads, floor: lists.floor }
  }
}

pub data Tally { in_picture: Int, on_animal: Int, on_floor: Int }

pub fn Ledger.tally(self) -> Tally {
  claim result.in_picture + result.on_animal + result.on_floor == @total
  claim result.in_picture == @picture.size and result.on_floor == @floor.size

  Tally {
    in_picture: @picture.size,
    on_animal: @loads.sum(load => load.size),
    on_floor: @floor.size,
  }
}

// The tiles that have yet to leave the tail.
pub fn Ledger.unshed(self) -> List<Int> {
  claim every tile: Int {
    result.count_of(tile) + @floor.count_of(tile) == Int(0 <= tile < @total)
  }

  var tiles = @picture
  for i, load in @loads {
    invariant every tile: Int {
      tiles.count_of(tile) == @picture.count_of(tile) + @loads[..i].sum(done => done.count_of(tile))
    }

    tiles.extend(load)
  }

  tiles
}

// Moves those of `wanted` that are still in the picture onto the animal, as one new load.
pub fn Ledger.pry(edit self, wanted: [Int]) {
  claim @loads == old @loads + [(old @picture).filter(tile => wanted.has(tile))]
  claim @floor == old @floor and @total == old @total

  @loads.push(@picture.filter(tile => wanted.has(tile)))
  @picture = @picture.filter(tile => not wanted.has(tile))
}

// Moves the oldest load to the floor.
pub fn Ledger.shed(edit self) {
  require not @loads.is_empty()
  claim @floor == old @floor + old @loads[0] and @loads == (old @loads)[1..]
  claim @picture == old @picture and @total == old @total

  @floor.append(@loads.remove(0))
}
