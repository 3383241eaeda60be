// Finds the numbers that a story skips. They're kept as ranges, since one mistyped number can leave
// billions of them.
import ./piece { Number }

pub data Gap { first: Number, last: Number }

pub spec fn cover(gaps: [Gap], number: Int) -> Bool {
  any gap in gaps { gap.first <= number <= gap.last }
}

// Returns the numbers from 1 to `highest` that aren't in `present`, which is in ascending order.
pub fn find(present: [Number], highest: Int) -> List<Gap> {
  proved require present.sorted((a, b) => a < b), every number in present { number <= highest }
  claim every gap in result { gap.first <= gap.last }
  claim every n: Int {
    cover(result, n) == (1 <= n <= highest and not any sent in present { sent == n })
  }

  var gaps = List<Gap>(), previous = 0
  for at, number in present {
    invariant previous == if at == 0 { 0 } else { present[at - 1] }
    invariant every n: Int {
      cover(gaps, n) == (1 <= n <= previous and not any sent in present { sent == n })
    }

    if number - 1 > previous { gaps.push(Gap { first: previous + 1, last: number - 1 }) }
    previous = number
  }

  if highest > previous { gaps.push(Gap { first: previous + 1, last: highest }) }
  gaps
}

// Returns a list such as "2, 5-7".
pub fn describe(gaps: [Gap]) -> Text {
  gaps
    .map(gap => if gap.first == gap.last { "{gap.first}" } else { "{gap.first}-{gap.last}" })
    .join(", ")
}

expect find([1, 2, 2, 3], 3).is_empty()
expect describe(find([2, 6, 8], 9)) == "1, 3-5, 7, 9"
expect describe(find([1, Int.max_value()], Int.max_value())) == "2-9223372036854775806"
