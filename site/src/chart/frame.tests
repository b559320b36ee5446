const frame = Frame { x: Axis { low: 0.0, high: 10.0 }, y: Axis { low: 50.0, high: 100.0 } }

fn at(x: F64, y: F64) -> Dot { Dot { x, y } }

test "a line breaks at a hole, and a lone dot still shows" {
  expect frame.line([at(0.0, 50.0), at(1.0, 60.0), none, none, at(4.0, 100.0), none])
    == "M0 1000L100 800M400 0h0"
  expect frame.line([none]) == ""
}

test "a ribbon goes out along one edge and back along the other" {
  edges: List<(Dot, Dot)?> = [(at(0.0, 50.0), at(0.0, 60.0)), (at(1.0, 55.0), at(1.0, 75.0)), none]
  expect frame.ribbon(edges) == "M0 1000L100 900L100 500L0 800Z"
}

test "thinning keeps a spike" {
  dots = List.filled_by(20_000, index => at(F64(index), if index == 12_345 { 99.0 } else { 60.0 }))
  expect thin(dots).size <= most_dots and thin(dots).has(at(12_345.0, 99.0))
}
