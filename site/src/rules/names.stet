// Rounds the peaks' weights into the names by which the page calls them.
import ./rounding { finer, first_step, round_to }

// A peak's weight, and whether it lasts through the stated range.
pub data Summit { weight: Int, is_lasting: Bool }

// A curve's steps can put a very light peak at 0 g or below, and it then gets the lightest name.
pub spec fn is_close_name(name: Int, weight: Int, notch: Int) -> Bool {
  off_by = (name - weight).abs()
  if weight >= 1 { 20 * off_by <= weight and 2 * off_by <= notch } else { name == 1 }
}

// As in "near 99 g and 100 g, so divide them at 102 g", which reads as a mistake.
pub fn belies(name: Int, weight: Int, divider: Int) -> Bool {
  if weight < divider { name >= divider } else { name <= divider }
}

pub fn name_summits(summits: [Summit], notch: Int, dividers: [Int]) -> List<Int> {
  require notch >= 1
  claim result.size == summits.size
  claim every i, name in result { is_close_name(name, summits[i].weight, notch) }

  // Two that last share a name only if not even hundredths of a gram tell them apart.
  claim every i, a in summits {
    every j, b in summits {
      if i != j and a.is_lasting and b.is_lasting and result[i] == result[j] {
        max(a.weight, 1) == max(b.weight, 1)
      }
    }
  }

  // One that lasts is named on its own side of each dividing weight that's over 0.01 g.
  claim every i, summit in summits {
    every divider in dividers {
      if summit.is_lasting and divider > 1 and divider != summit.weight {
        not belies(result[i], summit.weight, divider)
      }
    }
  }

  var steps = summits.map(summit => first_step(summit.weight, notch))

  // A finer name may turn out to be a third peak's, so this goes on until no step changes.
  loop {
    invariant steps.size == summits.size
    invariant every i, step in steps {
      1 <= step <= notch and (step == 1 or 10 * step <= summits[i].weight)
    }

    names = List.filled_by(summits.size, i => max(round_to(summits[i].weight, steps[i]), 1))
    next_steps = List.filled_by(summits.size, i => {
      is_astray =
        summits[i].is_lasting and dividers.any(it => belies(names[i], summits[i].weight, it))
      if is_astray or is_shared(summits, names, i) { finer(steps[i]) } else { steps[i] }
    })

    if next_steps == steps { return names }
    steps = next_steps
  }
}

fn is_shared(summits: [Summit], names: [Int], own: Size) -> Bool {
  if not summits[own].is_lasting { return false }
  for other, summit in summits {
    if other != own and summit.is_lasting and names[other] == names[own] { return true }
  }

  false
}
