// A slow and plain model, which tries every chain with long fractions and uses no logarithms, and
// random worlds to try it on. It calls none of the program's code.
import big { Nat }
import random

pub data Fraction { top: Nat, bottom: Nat }

fn fraction(top: Int, bottom: Int) -> Fraction {
  Fraction { top: Nat.from_u64(u64(top)), bottom: Nat.from_u64(u64(bottom)) }
}

fn Fraction.times(self, other: Fraction) -> Fraction {
  Fraction { top: @top.mul(other.top), bottom: @bottom.mul(other.bottom) }
}

fn Fraction.flipped(self) -> Fraction { Fraction { top: @bottom, bottom: @top } }

pub fn Fraction.compare(self, other: Fraction) -> Int {
  @top.mul(other.bottom).compare(other.top.mul(@bottom))
}

pub data Said { left: Int, right: Int, low: Fraction, high: Fraction }

pub const max_measures = 10

pub fn file_of(all_said: [Said]) -> Text {
  all_said
    .map(said => {
      amount = "{said.low.top}/{said.low.bottom} to {said.high.top}/{said.high.bottom}"
      "1 m{said.left} = {amount} m{said.right} | Ann\n"
    })
    .join("")
}

// For each pair of related measures, the most of the second that one of the first can be, by
// Floyd-Warshall. Returns none if the statements can't all be true.
pub fn upper_bounds(all_said: [Said]) -> Map<(Int, Int), Fraction>? {
  var most = Map<(Int, Int), Fraction>()
  for measure in 0..max_measures { most[(measure, measure)] = fraction(1, 1) }
  for said in all_said {
    tighten(edit most, (said.left, said.right), said.high)
    tighten(edit most, (said.right, said.left), said.low.flipped())
  }

  for middle in 0..max_measures {
    for start in 0..max_measures {
      for end in 0..max_measures {
        first = most.get((start, middle)) else continue
        second = most.get((middle, end)) else continue
        joined = first.times(second)
        if start == end and joined.compare(fraction(1, 1)) < 0 { return none }
        tighten(edit most, (start, end), joined)
      }
    }
  }

  most
}

fn tighten(edit most: Map<(Int, Int), Fraction>, pair: (Int, Int), offer: Fraction) {
  if most.get(pair) is some(known) and known.compare(offer) <= 0 { return }
  most[pair] = offer
}

// Goes down the order, and keeps each statement that can be true along with those kept so far.
// Returns the positions of those, in that order.
pub fn kept(all_said: [Said], order: [Int]) -> List<Int> {
  var chosen = List<Int>()
  for at in order {
    if upper_bounds((chosen + [at]).map(each => all_said[each])) is not none { chosen.push(at) }
  }

  chosen
}

pub fn linked_to(all_said: [Said], start: Int) -> Set<Int> {
  var group = Set.of([start])
  for _ in 0..max_measures {
    for said in all_said {
      if group.has(said.left) or group.has(said.right) { group.extend([said.left, said.right]) }
    }
  }

  group
}

// Statements about hidden sizes, of which some may be wrong. Slack and slips come in steps that may
// be coarse, about as fine as the logarithms, or far finer, so ties and close calls are common.
pub fn random_world(seed: Int) -> List<Said> {
  var rng = random.new(u64(seed))
  count = 1 + rng.below(max_measures)
  power = [1, 1, 20, 400][rng.below(4)]
  sizes = List.filled_by(count, _ => Nat.from_u64(u64(1 + rng.below(30))).pow(power))
  grains = [10, 10_000_000, 1_000_000_000_000_000_000]
  usual_grain = grains[rng.below(3)]
  slips_in_ten = [0, 0, 1, 4][rng.below(4)]
  exact_in_ten = [0, 2, 9][rng.below(3)]

  List.filled_by(rng.below(4 * count), _ => {
    left = rng.below(count)
    right = rng.below(count)
    grain = if rng.below(8) == 0 { grains[rng.below(3)] } else { usual_grain }
    center = if rng.below(10) < slips_in_ten { grain + rng.below(20) } else { grain }
    slack = if rng.below(10) < exact_in_ten { 1 } else { 10 }
    truth = Fraction { top: sizes[left], bottom: sizes[right] }
    Said {
      left,
      right,
      low: truth.times(fraction(center - rng.below(slack), grain)),
      high: truth.times(fraction(center + rng.below(slack), grain)),
    }
  })
}
