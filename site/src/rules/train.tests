const small = Tie { kind: :simple, girth: :snug }
const big = Tie { kind: :figure_eight, girth: :vast }

test "a second knot waits until the first has made room for it" {
  var train = Train(:prying)
  train.tie(small)
  train.slide(small.length() * fine + gap - 1)
  train.tie(big)
  expect train.knots.map(knot => knot.tie) == [small]

  train.slide(1)
  train.tie(big)
  expect train.knots.map(knot => knot.tie) == [small, big]
}

test "a stroke is over only when its knot has crossed the whole body" {
  var train = Train(each(Stroke.prying, Stroke.wiping))
  train.tie(big)
  expect train.knots[0].is_off() and not train.has_run_off()
  train.slide(body.length * fine)
  expect not train.knots[0].is_off() and not train.has_run_off()
  train.slide(big.length() * fine + 2 * margin)
  expect train.has_run_off()
}
