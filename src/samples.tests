// Worlds for the tests.
import random
import ./input { Input }
import ./world { World }

// Each test that calls this is run this many times, so that no run is long.
const runs = 10

// This run's share of the seeds from 0 up to `count`.
pub fn seeds(count: Size) -> List<Int> {
  require count % runs == 0

  first = each(0..runs) * count / runs
  List.filled_by(count / runs, at => first + at)
}

// It stores every statement, so it can be checked, related or settled.
pub fn parse(text: [u8]) -> World { world.read(Input.of_bytes(copy text), :settling) }

// Cuts the text into pieces of one of these sizes. Its length decides which.
pub fn in_pieces(text: [u8], piece_sizes: [Size]) -> Input {
  Input.of_bytes(copy text, piece_sizes[text.size % piece_sizes.size])
}

// A larger world than the model can check, with common measures, ties, and slips of every size.
// Some sizes are too varied to share a class, and some ratios too great to be packed.
pub fn shared_world(seed: Int) -> Text {
  var rng = random.new(u64(seed)), text = ""
  (families, count) = ([1, 3, 20][rng.below(3)], 2 + rng.below(40))
  sizes = List.filled_by(count, _ => 1 + rng.below([9, 999_999, 1 << 34][seed % 3]))
  zeros = List.filled_by(count, at => if at == seed % 200 { "0".repeat(320) } else { "" })
  (exact_in_ten, slips_in_hundred) = ([0, 2, 5, 9][rng.below(4)], [0, 0, 1, 10][rng.below(4)])
  grain = [10, 1000, 3_000_000, 100_000_000][rng.below(4)]
  for _ in 0..rng.below(15 * count) {
    (family, left) = (rng.below(families), rng.below(count))
    right = rng.below([2, count][rng.below(2)])
    whole = "{sizes[left]}{zeros[left]}"
    ends = [grain - rng.below(3), grain + rng.below(3)].map(parts => {
      if parts == grain { whole } else { "{sizes[left] * parts}{zeros[left]}/{grain}" }
    })

    amount = if rng.below(100) < slips_in_hundred {
      ["{whole}0", ends[0], "{whole}.{"0".repeat(30)}1", "{whole} 1/9 to {whole}0"][rng.below(4)]
    } else if rng.below(10) < exact_in_ten {
      whole
    } else {
      ends.join(" to ")
    }

    text.add("{sizes[right]}{zeros[right]} F{family} m{left} = {amount} F{family} m{right} | Ann\n")
  }

  text
}

pub fn random_gap(edit rng: random.Rng) -> Str { [" ", " ", " ", " ", "  ", "\t"][rng.below(6)] }

// Some of these only look like words of an amount.
pub const words_of_names = "a o t an andiron and1 band ore or2 for ton into auto4 t4 to-4 to's to-do or-else dawn-to-dusk".words()
    .list()
  + ["tö", "to\u{301}4", "oré", "écu", "里", "long".repeat(9)]
