import ../pipeline/bands { run_of }
import ../pipeline/peaks { find_peaks }
import ../pipeline/runs { Run }
import ../pipeline/shown { of_only_microphone }

fn points_of(runs: [Run]) -> List<Point> {
  bands.sort_into_bands(runs, 100).map(curve.average_band)
}

test "empty bands that touch are one gap, and a band that one run missed gets a ring" {
  points = points_of([
    run_of(1, [(0, 70.0), (300, 70.0), (500, 70.0)]),
    run_of(2, [(0, 70.0), (500, 70.0)]),
  ])
  expect gaps(of_only_microphone(points)) == [(100.0, 300.0), (400.0, 500.0)]
  expect partial(points).map(dot => dot.x) == [350.0]
}

test "a lesser peak that's close to a greater one has no label" {
  points = points_of([
    run_of(1, [
      (0, 60.0), (900, 75.0), (1000, 70.0), (1100, 80.0), (2000, 60.0), (2500, 66.0), (3000, 60.0),
    ]),
  ])
  found = find_peaks(points, 2.0)
  expect found.map(peak => peak.point.from) == [1100, 2500, 900]
  expect labeled(frame_for(of_only_microphone(points)), found).map(peak => peak.point.from)
    == [1100, 2500]
}
