const small = Tie { kind: :simple, girth: :snug }
const big = Tie { kind: :figure_eight, girth: :vast }

test "a second knot waits until the first has made room for it" {
  var train = Train(:prying)
  train.tie(small)
  train.slide(small.length() * fine + gap - 1)
  train.tie(big)
  expect train.knots.map(knot => knot.tie) == [small]

  train.slide(1)
  train.tie(big)
  expect train.knots.map(knot => knot.tie) == [small, big]
}

test "a stroke is over only when its knot has crossed the whole body" {
  var train = Train(each(Stroke.prying, Stroke.wiping))
  train.tie(big)
  expect train.knots[0].is_off() and not train.has_run_off()
  train.slide(body.length * fine)
  expect not train.knots[0].is_off() and not train.has_run_off()
  train.slide(big.length() * fine + 2 * margin)
  expect train.has_run_off()
}

fn read_back(stroke: Stroke, starts: [Int]) -> Train? {
  json.try_decode<Train>(json.encode((stroke, starts.map(start => Knot { tie: small, start }))))
}

test "a train is only read back if its knots are apart, in order, and on their way" {
  next = small.length() * fine + gap
  expect read_back(:prying, [0, next]) is not none and read_back(:wiping, [next, 0]) is not none
  expect read_back(:prying, [0, 0]) is none and read_back(:prying, [0, next - 1]) is none
  expect read_back(:prying, [next, 0]) is none and read_back(:wiping, [0, next]) is none
  expect read_back(:prying, [1801 * fine]) is none and read_back(:wiping, [-503 * fine]) is none
  expect read_back(:wiping, [Int.max_value()]) is none
  expect read_back(:prying, [Int.min_value()]) is none
}
