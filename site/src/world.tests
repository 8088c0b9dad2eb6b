import ./rules/floor { middles }
import ./rules/scene { biggest_move_in_drag }
import ./shapes/plane { distance }

test "the body doesn't jump when the first post is dragged through the second" {
  var dials = Tuning {}, opened = opening_scene(whale.lay(face.eyes))
  opened.advance(1000, dials)
  expect biggest_move_in_drag(edit opened, edit dials, 0, point(700.0, 500.0), 8.0) < 60.0
}

// The fingerprint is that of the floor which the page laid before it had marks.
test "a first visit that's left alone lays the floor that it always has" {
  var visit = opening_scene(whale.lay(face.eyes))
  while visit.landed() < 1818 { visit.advance(1000, Tuning {}) }

  expect visit.memo().fingerprint == 4269003977.65759
}

fn marked_visit(places: [Point]) -> Scene {
  var visit = opening_scene(whale.lay(face.eyes))
  for place in places { expect visit.set_mark(place) is none }

  visit
}

// Runs until this many rosettes have been begun, and gives how many rings there were before the
// last.
fn run_until_begun(edit visit: Scene, dials: Tuning, rosettes: Int) -> Int {
  while middles(visit.floor).size < rosettes { visit.advance(20, dials) }

  middle = middles(visit.floor)[rosettes - 1]
  visit.floor.rings.find_where(ring => ring.spots.size == 7 and ring.spots[6].at == middle)
    else panic("the rosette should have its whole heart")
}

test "the first rosette gets all its rings, and the next two begin on the marks in order" {
  places = [point(250.0, 740.0), point(1000.0, 520.0)]
  var visit = marked_visit(places)
  expect run_until_begun(edit visit, Tuning {}, 2) == 8
  expect visit.floor.marks.places() == [places[1]]
  while visit.landed() < 1818 { visit.advance(1000, Tuning {}) }

  expect middles(visit.floor)[1..3] == places and visit.floor.marks.places() == []
  expect visit.engine.ledger.picture == [] and visit.engine.ledger.loads == []
}

test "a mark that's been moved lays the floor that it would have if it had been set there" {
  places = [point(200.0, 600.0), point(1000.0, 520.0)]
  var moved = marked_visit([point(250.0, 740.0), places[1]]), direct = marked_visit(places)
  moved.move_mark(0, places[0])
  expect moved.floor.marks.places() == places
  while moved.landed() < 1818 {
    moved.advance(1000, Tuning {})
    direct.advance(1000, Tuning {})
  }

  expect middles(moved.floor)[1..3] == places and moved == direct
}

test "no drag makes the tail abandon a rosette while a mark waits, or one that began on a mark" {
  var visit = marked_visit([point(250.0, 740.0)]), dials = Tuning {}
  dials.posts.move(2, point(900.0, 700.0))
  expect run_until_begun(edit visit, dials, 2) == 8
  expect middles(visit.floor)[1] == point(250.0, 740.0)
  expect run_until_begun(edit visit, Tuning {}, 3) == 16
}

test "the first rosette's outer rings break off round a mark, which then gets its whole heart" {
  mark = point(915.0, 713.0)
  var visit = marked_visit([mark]), unmarked = marked_visit([])
  expect run_until_begun(edit visit, Tuning {}, 2) == 8 and middles(visit.floor)[1] == mark
  _ = run_until_begun(edit unmarked, Tuning {}, 2)
  for i, ring in visit.floor.rings[..8] {
    whole = unmarked.floor.rings[i].spots
    expect ring.spots == whole.filter(spot => distance(spot.at, mark) >= 60.0)
  }

  expect visit.floor.rings[7].spots.size < unmarked.floor.rings[7].spots.size
}

test "after Move on, the next ring is the mark's heart, and the gold dots are still filled" {
  var visit = marked_visit([point(250.0, 740.0)])
  (rings, gold) = (visit.floor.rings.size, visit.floor.promised())
  for _ in 0..2 { visit.move_on() }

  expect run_until_begun(edit visit, Tuning {}, 2) == rings
  expect middles(visit.floor)[1] == point(250.0, 740.0)
  while visit.landed() < 1818 { visit.advance(1000, Tuning {}) }

  expect gold.size > 20 and gold.all(spot => visit.throws.any(throw => throw.to == spot))
}
