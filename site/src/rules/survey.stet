// Everything that the smoothing shows about a harvest. None of it depends on the slots.
import ./curve { Curve, Hill, are_apart, smooth }
import ./ladder { Ladder, is_next_level }
import ./measure { Measure }
import ./names { Summit, belies, is_close_name, name_summits }
import ./peaks { Peak, Verdict, count_sizes, fewest_in_a_size }
import ./roots { Root, follows_one_peak, grow_roots, is_full_grown, roots_never_meet }
import ./ruler { Ruler }
import ./weight { Weight }

// There's a curve for each level of smoothing, lightest first, and `levels` has their hills.
pub type Survey {
  pub readonly weights: List<Weight>,
  pub readonly ruler: Ruler,
  pub readonly places: List<Int>,
  pub readonly curves: List<Curve>,
  levels: List<List<Hill>>,
  pub readonly roots: List<Root>,
  pub readonly suggested_depth: Int,
}
  // The curves are this harvest's on this ruler, and none cuts a potato off.
  claim @places.size == @weights.size
  claim every i, place in @places { place == @ruler.measure.place_of(@weights[i]) }
  claim every curve in @curves { curve.is_smoothing_of(@places) }
  claim every curve in @curves {
    every place in @places { curve.covers(place) }
  }

  // Their smoothing rises in small steps, and the suggested range takes in at least two.
  claim every at in 1..@curves.size {
    is_next_level(@curves[at - 1].smoothing, @curves[at].smoothing)
  }
  claim 1 <= @suggested_depth < @curves.size

  // The roots follow these curves' peaks.
  claim @levels.size == @curves.size
  claim every at, hills in @levels { @curves[at].divides_into(hills) and are_apart(hills) }
  claim every root in @roots { follows_one_peak(@levels, root.path) }

  // Each peak of the lightest smoothing has a root of its own, which is as long as it can be.
  claim @roots.size == @levels[0].size and every i, root in @roots { root.path[0] == @levels[0][i] }
  claim every root in @roots { is_full_grown(@levels, root.path) }

pub fn Survey.new(weights: [Weight], measure: Measure = :grams) -> Survey {
  // Every peak of the lightest smoothing gets a root.
  claim result.weights == weights and result.roots.size == result.levels[0].size
  claim every at, curve in result.curves { result.levels[at] == curve.hills() }

  // It has a curve for every level of the harvest's ladder.
  spec chosen = Ladder.for_harvest(weights, result.ruler)
  claim result.ruler == Ruler.around(weights, measure)
    and result.suggested_depth == chosen.suggested
  claim result.curves
    == chosen.smoothings.map(smoothing => smooth(result.places, result.ruler, smoothing))

  ruler = Ruler.around(weights, measure)
  ladder = Ladder.for_harvest(weights, ruler)
  places = measure.places_of(weights)
  curves = ladder.smoothings.map(smoothing => smooth(places, ruler, smoothing))
  levels = curves.map(curve => curve.hills())
  Survey {
    weights,
    ruler,
    places,
    curves,
    roots: grow_roots(levels),
    levels,
    suggested_depth: ladder.suggested,
  }
}

spec fn overlap(a: Hill, b: Hill) -> Bool { a.from < b.to and b.from < a.to }

// The peaks that last each have a hill to themselves.
pub spec fn stand_apart(peaks: [Peak]) -> Bool {
  every i, a in peaks {
    every j, b in peaks {
      i == j or a.verdict == :fleeting or b.verdict == :fleeting or not overlap(a.hill, b.hill)
    }
  }
}

// No potato counts toward two sizes, or toward a size and a stray.
pub proof fn none_is_counted_twice(peaks: [Peak], place: Int) {
  require stand_apart(peaks)
  claim peaks.count(peak => peak.verdict != :fleeting and peak.hill.from <= place < peak.hill.to)
    <= 1

  if peaks.size > 0 { none_is_counted_twice(peaks[1..], place) }
}

pub data Range { lightest: Int, heaviest: Int }

// The stated range of smoothing is from level 0 to level `depth`, and includes both.
pub fn Survey.range_to(self, depth: Size) -> Range {
  claim result.lightest == @curves[0].smoothing and result.heaviest == @curves[depth].smoothing
  claim every level, curve in @curves {
    (result.lightest <= curve.smoothing <= result.heaviest) == (level <= depth)
  }

  Range { lightest: @curves[0].smoothing, heaviest: @curves[depth].smoothing }
}

spec fn Survey.persists(self, root: Root, depth: Int) -> Bool {
  depth < root.path.size
    and follows_one_peak(@levels, root.path)
    and every level in 0..=depth { @curves[level].has_peak_at(root.path[level].peak) }
}

// The dividing weights change nothing but the names. For the peaks as the page names them, call
// `divide`, which finds those weights.
pub fn Survey.judge_peaks(self, depth: Size, dividers: [Int]) -> List<Peak> {
  claim result.size == @roots.size and every i, peak in result { peak.root == @roots[i] }

  // A peak is called sturdy only if it persists across the stated range of smoothing.
  claim every peak in result {
    if peak.verdict == :sturdy { @persists(peak.root, depth) }
  }

  // So whichever level she picks between the range's two ends, her harvest has that peak there.
  claim every peak in result {
    if peak.verdict == :sturdy {
      range = @range_to(depth)
      every level, curve in @curves {
        if range.lightest <= curve.smoothing <= range.heaviest {
          curve.is_smoothing_of(@places) and curve.has_peak_at(peak.root.path[level].peak)
        }
      }
    }
  }

  // Nobody is told that a few odd potatoes are a size of their own.
  claim every peak in result {
    if peak.verdict == :sturdy {
      @places.count(place => peak.hill.from <= place < peak.hill.to) >= 5
    }
  }

  // Nothing else keeps a peak from being called sturdy.
  claim every peak in result {
    if @persists(peak.root, depth)
        and @places.count(place => peak.hill.from <= place < peak.hill.to) >= 5 {
      peak.verdict == :sturdy
    }
  }

  // It's fleeting just when it doesn't persist, which leaves the strays.
  claim every peak in result {
    (peak.verdict == :fleeting) == not @persists(peak.root, depth)
  }

  // Its weight and its hill are where its root is at the end of the range, or else at its tip.
  claim every peak in result {
    level = min(depth, peak.root.path.size - 1)
    peak.hill == peak.root.path[level]
      and peak.weight == @ruler.measure.weight_at(peak.hill.peak)
      and @curves[level].has_peak_at(peak.hill.peak)
  }

  // Its count is of the potatoes on that hill, which overlaps no other that lasts.
  claim every peak in result {
    peak.potatoes == @places.count(place => peak.hill.from <= place < peak.hill.to)
  }

  claim stand_apart(result)

  // No peak is named 0 g, or further off than a twentieth of its weight or half a notch.
  claim every peak in result { is_close_name(peak.name, peak.weight, @ruler.notch) }

  // Two peaks that last never share a name, unless neither is over 0.01 g. By proportion, two
  // places can also be the same weight to the nearest 0.01 g.
  claim every i, a in result {
    every j, b in result {
      if i != j and a.verdict != :fleeting and b.verdict != :fleeting and a.name == b.name {
        (a.weight <= 1 and b.weight <= 1)
          or (@ruler.measure == :proportion and a.weight == b.weight)
      }
    }
  }

  // One that lasts is named on its own side of each dividing weight that's over 0.01 g.
  claim every peak in result {
    every divider in dividers {
      if peak.verdict != :fleeting and divider > 1 and divider != peak.weight {
        not belies(peak.name, peak.weight, divider)
      }
    }
  }

  prove every i, a in @roots {
    every j, b in @roots {
      if i != j and depth < a.path.size and depth < b.path.size {
        not overlap(a.path[depth], b.path[depth])
      }
    }
  } by {
    @roots_keep_apart(i, j, depth)
  }

  names = name_summits(@roots.map(root => @summit_of(root, depth)), @ruler.notch, dividers)
  List.filled_by(@roots.size, i => @judge(@roots[i], depth, names[i]))
}

proof fn Survey.roots_keep_apart(self, i: Size, j: Size, level: Size) {
  require i != j and i < @roots.size and j < @roots.size
  require level < @roots[i].path.size and level < @roots[j].path.size
  claim not overlap(@roots[i].path[level], @roots[j].path[level])

  roots_never_meet(@levels, @roots[i].path, @roots[j].path, level)
}

fn hill_at(root: Root, depth: Size) -> Hill { root.path[min(depth, root.path.size - 1)] }

fn Survey.summit_of(self, root: Root, depth: Size) -> Summit {
  weight = @ruler.measure.weight_at(hill_at(root, depth).peak)
  Summit { weight, is_lasting: depth < root.path.size }
}

fn Survey.judge(self, root: Root, depth: Size, name: Int) -> Peak {
  hill = hill_at(root, depth)
  potatoes = @places.count(place => hill.holds(place))
  verdict: Verdict = if depth >= root.path.size {
    :fleeting
  } else if potatoes < fewest_in_a_size {
    :stray
  } else {
    :sturdy
  }

  Peak { root, weight: @ruler.measure.weight_at(hill.peak), name, hill, potatoes, verdict }
}

// How many sizes there are at the suggested range. A count doesn't depend on the names.
pub fn Survey.suggested_size_count(self) -> Int {
  count_sizes(@judge_peaks(@suggested_depth, dividers: []))
}

// The heaviest smoothing at which a root's peak is still there.
pub fn Survey.lasts_until(self, root: Root) -> Int {
  claim every level, curve in @curves { (curve.smoothing <= result) == (level < root.path.size) }
  claim @curves.any(curve => curve.smoothing == result)

  @curves[root.path.size - 1].smoothing
}
