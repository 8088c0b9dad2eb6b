import ../rules/body { Waypoint }
import ../rules/crossings { gauss_code }
import ../rules/knot { Tie }
import ../rules/pose { Sway, code_for, expect_crossings, parade, pose, route_round }
import ../rules/posts { Posts }
import ../rules/route { Route }
import ../rules/train { Knot, Stroke, fine }
import ../shapes/plane { point }

// Here a joint's height is the turn at which the link that leads to it is painted.
fn as_painted(animal: Body) -> List<Waypoint> {
  var painted = animal.joints.map(joint => Waypoint { ..joint, height: -1.0 })
  for turn, strand in strands(animal) {
    for joint in strand.from + 1..=strand.to { painted[joint].height = F64(turn) }
  }

  painted
}

test "the order of painting shows a knot's overs and unders" (tie: Tie, start: u8) {
  route = Route(point(500.0, 200.0), Posts(), point(800.0, 700.0))
  animal = pose(route, [Knot { tie, start: Int(start) * 3 * fine }], Sway {})
  painted = as_painted(animal)
  expect painted[1..].all(joint => joint.height >= 0.0)
  (from, to) = (F64(start) * 3.0, F64(start) * 3.0 + F64(tie.length()))
  expect gauss_code(painted[animal.joint_at(from)..animal.joint_at(to)]) == code_for(tie.kind)
}

test "every knot of a train is painted with its overs and unders, from end to end" {
  for knots in parade(each(Stroke.prying, Stroke.wiping)) {
    painted = as_painted(pose(route_round(Posts()), knots, Sway {}))
    for knot in knots { expect_crossings(painted, knot) }
  }
}
