// The peaks that the page speaks of, and which of them are sizes.
import ./curve { Hill }
import ./roots { Root }

// One giant, far from the rest, makes a peak that outlasts a lot of smoothing. It takes at least
// this many potatoes to count as a size.
pub const fewest_in_a_size = 5

// With more sizes than this, the page just counts them as sturdy peaks.
pub const most_sizes = 3

// A stray peak lasts through the stated range, but has too few potatoes under it.
pub type Verdict = sturdy | stray | fleeting

// A peak as it is at the end of the stated range, or at its last level if it's gone by then.
// Its place is `hill.peak`, and its `name` is the rounded weight that the page says it's near.
pub data Peak { root: Root, weight: Int, name: Int, hill: Hill, potatoes: Int, verdict: Verdict }

pub fn Peak.is_size(self) -> Bool { @verdict == :sturdy }

// Whether it lasts through the stated range, as the sizes and the strays do.
pub fn Peak.lasts(self) -> Bool { @verdict != :fleeting }

pub fn count_sizes(peaks: [Peak]) -> Int { peaks.count(peak => peak.is_size()) }

pub fn sizes_among(peaks: [Peak]) -> List<Peak> { peaks.filter(peak => peak.is_size()) }

// The sizes, if they're few enough for each to have a tile and a label, and otherwise none of them.
pub fn few_sizes_among(peaks: [Peak]) -> List<Peak> {
  if count_sizes(peaks) <= most_sizes { sizes_among(peaks) } else { [] }
}

pub fn strays_among(peaks: [Peak]) -> List<Peak> { peaks.filter(peak => peak.verdict == :stray) }

pub fn lasting_among(peaks: [Peak]) -> List<Peak> { peaks.filter(peak => peak.lasts()) }
