import ./curve { Average }

// Bands that are 100 rpm wide, from 0 rpm. A level of 0 stands for a gap.
fn points_of(levels: [Int]) -> List<Point> {
  List.filled_by(levels.size, index => {
    level = F64(levels[index])
    average = Average { level, lowest: level, highest: level, deviation: none }
    Point {
      from: index * 100,
      to: index * 100 + 100,
      runs: [],
      average: if level > 0.0 { average } else { none },
    }
  })
}

// Each peak's lower edge and prominence.
fn peaks_of(levels: [Int]) -> List<(Int, F64)> {
  find_peaks(points_of(levels), 2.0).map(peak => (peak.point.from, peak.prominence))
}

test "peaks are ranked by how far they stand out, and not by their level" {
  expect peaks_of([60, 70, 64, 72, 76, 74, 80]) == [(100, 6.0), (400, 2.0)]
}

test "a ripple on a boom's side isn't a second peak" {
  expect peaks_of([60, 67, 66, 70, 62]) == [(300, 8.0)]
}

test "a curve that only rises has no peak, and nor does one that's flat or empty" {
  expect peaks_of([60, 65, 70, 75]) == [] and peaks_of([60, 60, 60]) == [] and peaks_of([]) == []
}

expect peaks_of([60, 70, 70, 60]) == [(100, 10.0)]

test "a gap isn't a valley, and a peak beside one says so" {
  expect peaks_of([60, 65, 0, 70, 75]) == []
  expect find_peaks(points_of([60, 0, 70, 62, 66, 61]), 2.0)
      .map(peak => (peak.level, peak.is_beside_gap))
    == [(70.0, true), (66.0, false)]
  expect find_peaks(points_of([60, 70, 0, 62]), 2.0).map(peak => peak.is_beside_gap) == [true]
}

// How far a band stands out, from the definition: on each side, the most that the curve falls
// without first getting higher. Of two bands that tie, the slower counts as higher.
fn plain_prominence(levels: [Int], at: Int) -> Int {
  var before = 0, after = 0
  for other, level in levels {
    if level == 0 { continue }
    if other < at and levels[other..at].all(it => it < levels[at]) {
      before = max(before, levels[at] - level)
    }

    if other > at and levels[at..other].all(it => it <= levels[at]) {
      after = max(after, levels[at] - level)
    }
  }

  min(before, after)
}

// The definition is slow, so the curves are short.
type Steps = List<u8> where it.size <= 60

test "any curve's peaks are those of the definition, in order" (steps: Steps) {
  levels = steps.map(step => if step % 8 == 7 { 0 } else { 60 + Int(step % 8) })
  all = List.filled_by(levels.size, at => (at * 100, F64(plain_prominence(levels, at))))
  expect peaks_of(levels) == all.filter(it => it.1 >= 2.0).sorted_by(it => -it.1)
}
