import ./curve { Hill }
import ./dividers { divide }
import ./measure { Measure }
import ./peaks { Peak, Verdict, lasting_among }
import ./roots { Root }
import ./survey { Survey }
import ./weight { Weight }

// A made-up peak of five potatoes, which is named exactly its weight.
pub fn peak_on(from: Int, weight: Int, to: Int, verdict: Verdict) -> Peak {
  hill = Hill { from, peak: weight, to }
  Peak { root: Root { path: [hill] }, weight, name: weight, hill, potatoes: 5, verdict }
}

// The same, where its hill doesn't matter.
pub fn peak_at(weight: Int, verdict: Verdict) -> Peak {
  peak_on(weight, weight, weight + 1, verdict)
}

// The depth at which the range ends at this many hundredths of a gram, or of a percent.
pub fn depth_of(survey: Survey, amount: Int) -> Int {
  smoothing = survey.ruler.measure.length_of(amount)
  survey.curves.find_where(curve => curve.smoothing == smoothing) else panic("no such level")
}

// The peaks that the page shows at the suggested range.
pub fn peaks_found(weights: [Weight], measure: Measure = :grams) -> List<Peak> {
  survey = Survey(weights, measure)
  divide(survey, survey.suggested_depth).peaks
}

pub fn lasting_found(weights: [Weight], measure: Measure = :grams) -> List<Peak> {
  lasting_among(peaks_found(weights, measure))
}

pub fn in_whole_grams(grams: [Int]) -> List<Weight> { grams.map(it => Weight(100 * it)) }
