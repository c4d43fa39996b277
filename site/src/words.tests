import ./rules/helpers { peak_at }
import ./rules/peaks { Verdict }

// The first peak is at 100.6 g, is named 101 g and has 1 potato. Each adds 100 g and a potato.
fn peaks_of(verdicts: [Verdict]) -> List<Peak> {
  List.filled_by(verdicts.size, i => {
    Peak { ..peak_at(10060 + 10000 * i, verdicts[i]), name: 10100 + 10000 * i, potatoes: i + 1 }
  })
}

fn plain(text: Str) -> Text { text.replace("\u{a0}", " ") }

test "the headline counts the sturdy peaks and no others" {
  headlines = List.filled_by(5, count => {
    headline(count_sizes(peaks_of([Verdict.sturdy].repeat(count) + [Verdict.stray, :fleeting])))
  })

  expect headlines == [
    "No sturdy peak",
    "It looks like one size",
    "It looks like two sizes",
    "It looks like three sizes",
    "4 sturdy peaks",
  ]
}

fn about_sturdy(verdicts: [Verdict]) -> Text {
  plain(about_sturdy_peaks(peaks_of(verdicts), "1 g to 9 g"))
}

test "only sturdy peaks are named as sturdy, and the range is always stated" {
  expect about_sturdy([:stray, :fleeting])
    == "No peak of 5 or more potatoes lasts from 1 g to 9 g of smoothing."
  expect about_sturdy([:stray, :sturdy, :fleeting])
    == "One sturdy peak, near 201 g, lasts from 1 g to 9 g of smoothing."
  expect about_sturdy([:sturdy, :stray, :sturdy, :sturdy, :sturdy])
    == "Sturdy peaks near 101 g, 301 g, 401 g and 501 g last from 1 g to 9 g of smoothing."
  expect about_sturdy([Verdict.sturdy; 5])
    == "They last from 1 g to 9 g of smoothing, which may be too easy a test."
}

test "one stray is named, and several are counted" {
  expect about_strays(peaks_of([:sturdy, :fleeting])) is none
  expect about_strays(peaks_of([:fleeting, :stray])).map(text => plain(text))
    == "The peak near 201 g lasts, but it's a stray, with just 2 potatoes."
  expect about_strays(peaks_of([:stray, :sturdy, :stray]))
    == "2 peaks last but are strays, with under 5 potatoes each."
}

fn opinion(shown: Int, others: Int) -> Text? {
  second_opinion(
    count_sizes(peaks_of([Verdict.sturdy].repeat(shown) + [Verdict.stray])),
    :proportion,
    count_sizes(peaks_of([Verdict.sturdy].repeat(others) + [Verdict.fleeting; 2])),
  )
}

test opinion {
  2, 2 => none
  0, 0 => none
  1, 0 => "By proportion, there's no sturdy peak"
  0, 1 => "By proportion, it looks like one size"
  2, 3 => "By proportion, it looks like three sizes"
  5, 4 => "By proportion, there are 4 sturdy peaks"
}
