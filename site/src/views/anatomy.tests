import ../rules/body { Mark }
import ../rules/crossings { gauss_code }
import ../rules/knot { Tie }
import ../rules/pose { Sway, code_for, pose }
import ../rules/posts { Posts }
import ../rules/route { Route }
import ../rules/train { Knot, fine }
import ../shapes/plane { point }

test "the order of painting shows a knot's overs and unders" (tie: Tie, start: u8) {
  route = Route(point(500.0, 200.0), Posts(), point(800.0, 700.0))
  animal = pose(route, [Knot { tie, start: Int(start) * 3 * fine }], Sway {})

  // Here a joint's height is the turn at which the link that leads to it is painted.
  var painted = animal.joints.map(joint => Mark { at: joint.at, height: -1.0 })
  for turn, strand in strands(animal) {
    for joint in strand.from + 1..=strand.to { painted[joint].height = F64(turn) }
  }

  expect painted[1..].all(joint => joint.height >= 0.0)
  (from, to) = (F64(start) * 3.0, F64(start) * 3.0 + F64(tie.length()))
  expect gauss_code(painted[animal.joint_at(from)..animal.joint_at(to)]) == code_for(tie.kind)
}
