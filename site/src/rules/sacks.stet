// Made-up harvests. We know which variety each of their potatoes is, so the roots can be checked.
import random
import ./weight { Weight, gram, heaviest_potato }

pub table Skin | label: Str | color: Literal {
  gold         | "gold"     | "#ecc460"
  red          | "red"      | "#d2604f"
  purple       | "purple"   | "#8462a8"
}

// A variety's weights are scattered in a bell around its typical weight. Both are in whole grams.
pub data Variety { skin: Skin, count: Int, typical: Int, scatter: Int }

// `skins` goes with `weights`. It and `varieties` are empty when nobody knows what was planted.
pub data Harvest { weights: List<Weight>, skins: List<Skin> = [], varieties: List<Variety> = [] }

pub table Sack | label: Str     | story: Str {
  back_bed     | "Back bed"     | "Ada's back bed. Some seem small and some seem large."
  long_row     | "Long row"     | "One long row. The piles look lumpy, but do the lumps mean anything?"
  allotment    | "Allotment"    | "The whole allotment, tipped in together. Wide bins may be hiding something."
  prize_patch  | "Prize patch"  | "A small patch, and one monster for the village show."
  mixed_bed    | "Mixed bed"    | "Three kinds in one bed, and the bigger they grow, the more they vary."
  mystery      | "Mystery sack" | "One, two or three varieties. Do you believe the roots?"
}

// Only the mystery sack depends on `luck`.
pub fn Sack.harvest(self, luck: Int) -> Harvest {
  match self {
    :back_bed => dig([variety(:red, 72, 85, 19), variety(:gold, 58, 180, 27)], 1)
    :long_row => dig([variety(:gold, 90, 140, 36)], 2)
    :allotment => dig(
      [variety(:purple, 75, 60, 13), variety(:gold, 90, 150, 17), variety(:red, 75, 245, 20)],
      3,
    )
    :prize_patch => dig([variety(:red, 60, 130, 32), variety(:gold, 1, 430, 0)], 4)
    :mixed_bed => dig(mixed_varieties, 5)
    :mystery => dig(mystery_varieties(luck), luck)
  }
}

fn variety(skin: Skin, count: Int, typical: Int, scatter: Int) -> Variety {
  Variety { skin, count, typical, scatter }
}

// Each is scattered by a fifth of its weight.
const mixed_varieties = [
  variety(:purple, 40, 30, 6), variety(:gold, 40, 100, 20), variety(:red, 40, 300, 60),
]

fn mystery_varieties(luck: Int) -> List<Variety> {
  var rng = random.stream(luck, 1)
  count = 1 + rng.below(3)
  var varieties = List<Variety>(), typical = (120 + rng.below(60)) / count + 20
  for skin in rng.sample(Skin.all, count) {
    scatter = (22 + rng.below(16)) / count + 8
    varieties.push(variety(skin, (90 + rng.below(110)) / count, typical, scatter))
    typical += 70 + rng.below(50)
  }

  varieties
}

fn dig(varieties: [Variety], seed: Int) -> Harvest {
  var rng = random.new(seed), dug = List<(Weight, Skin)>()
  for planted in varieties {
    for _ in 0..planted.count {
      exact = F64(planted.typical) + F64(planted.scatter) * rng.normal()
      dug.push(
        (Weight(exact.round().to_int_clamped(5, heaviest_potato / gram) * gram), planted.skin)
      )
    }
  }

  rng.shuffle(edit dug)
  Harvest { weights: dug.map(potato => potato.0), skins: dug.map(potato => potato.1), varieties }
}
