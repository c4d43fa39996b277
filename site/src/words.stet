// The sentences in which the page says what it has found.
import ./rules/bins { Bin }
import ./rules/flags { Flag }
import ./rules/measure { Measure }
import ./rules/peaks { Peak, count_sizes, fewest_in_a_size, most_sizes, sizes_among, strays_among }
import ./rules/survey { Survey }
import ./rules/trials { Trial }
import ./rules/weight { grams }

// With more peaks than this, a sentence counts them and doesn't list them.
const most_listed = 4

const sizes_in_words: [Str; most_sizes] = ["one size", "two sizes", "three sizes"]

pub fn potatoes(count: Int) -> Text { count.with_noun("potato", "potatoes") }

pub fn headline(size_count: Int) -> Text {
  match size_count {
    0 => "No sturdy peak"
    _ if size_count <= most_sizes => "It looks like {sizes_in_words[size_count - 1]}"
    else => "{size_count} sturdy peaks"
  }
}

// The other ruler's headline, if it differs from the one that's shown.
pub fn second_opinion(shown_count: Int, other: Measure, other_count: Int) -> Text? {
  if other_count == shown_count { return none }
  opening = match other_count {
    0 => "there's "
    _ if other_count <= most_sizes => ""
    else => "there are "
  }

  "{other.label}, {opening}{headline(other_count).lower_ascii()}"
}

pub fn about_sturdy_peaks(peaks: [Peak], range: Str) -> Text {
  sturdy = sizes_among(peaks)
  places = listed(sturdy.map(peak => grams(peak.name)))
  match sturdy.size {
    0 => "No peak of {fewest_in_a_size} or more potatoes lasts from {range} of smoothing."
    1 => "One sturdy peak, near {places}, lasts from {range} of smoothing."
    count if count <= most_listed => "Sturdy peaks near {places} last from {range} of smoothing."
    else => "They last from {range} of smoothing, which may be too easy a test."
  }
}

pub fn about_dividing(weights: [Int]) -> Text? {
  if weights.is_empty() { return none }
  "Divide them at {listed(weights.map(grams))}."
}

pub fn about_a_tie(weights: [Int]) -> Text {
  "A potato of {if weights.size == 1 { "that" } else { "such a" }} weight goes in the heavier bag."
}

pub fn about_strays(peaks: [Peak]) -> Text? {
  match strays_among(peaks) {
    [] => none
    [stray] => "The peak near {grams(stray.name)} lasts, but it's a stray, with just {potatoes(stray.potatoes)}."
    strays =>
      "{strays.size} peaks last but are strays, with under {fewest_in_a_size} potatoes each."
  }
}

pub fn about_humps(flags: [Flag], peaks: [Peak]) -> Text {
  rooted = flags.count(flag => flag.is_rooted)
  hidden = count_sizes(peaks) - rooted
  ending: Text = match rooted {
    0 => "none has a sturdy root"
    1 => "1 has a sturdy root"
    else => "{rooted} have sturdy roots"
  }

  var sentence = "These slots make {flags.size.with_noun("hump", "humps")}, and {ending}."
  if hidden > 0 {
    sentence.add(" They hide {hidden.with_noun("sturdy peak", "sturdy peaks")}.")
  }

  sentence
}

pub fn about_trials(trials: [Trial], peaks: [Peak]) -> Text {
  counts = trials.map(trial => trial.flags.size)
  (fewest, most) = (counts.min() else 0, counts.max() else 0)
  var text: Text = if fewest == most {
    "They all make {most.with_noun("hump", "humps")}."
  } else {
    "They make {fewest} to {most} humps."
  }

  sturdy = sizes_among(peaks)
  if sturdy.size <= most_listed {
    for i, peak in sturdy {
      subject = if i == 0 { "The sturdy peak" } else { "The one" }
      kept = trials.count(trial => trial.shows(peak))
      text.add(" {subject} near {grams(peak.name)} keeps a hump in {kept} of them.")
    }
  }

  "{text} Gold humps have sturdy roots. Pick a setting to try it."
}

// The first bin may begin below zero, where there can't be any potatoes.
pub fn bin_span(bin: Bin) -> Text { "{grams(max(bin.from, 0))} to under {grams(bin.to)}" }

pub fn about_potato(weight: Int, bin: Bin) -> Text {
  if weight == bin.from {
    "{grams(weight)} is right on a boundary, so it goes to the heavier bin, from {bin_span(bin)}."
  } else {
    "{grams(weight)}, in the bin from {bin_span(bin)}."
  }
}

pub fn lifespan(peak: Peak, survey: Survey) -> Text {
  last = survey.ruler.measure.length_text(survey.lasts_until(peak.root))
  if peak.root.path.size == survey.curves.size { "{last} or more" } else { last }
}

pub fn about_root(peak: Peak, survey: Survey) -> Text {
  "A {peak.verdict.name} peak near {grams(peak.name)}. It lasts to a smoothing of {lifespan(peak, survey)}."
}

fn listed(items: [Text]) -> Text {
  if items.size <= 1 { return items.join("") }
  "{items[..items.size - 1].join(", ")} and {items[items.size - 1]}"
}

expect listed(["a"]) == "a" and listed(["a", "b", "c"]) == "a, b and c"
