import icons { Icon }
import ./rules/peaks { fewest_in_a_size }

pub view Legend() {
  <section class="panel legend">
    <h2>"Reading the garden"</h2>
    <dl>
      <dt><Icon name={icons.chart_column}/>"The piles are a histogram"</dt>
      <dd>
        "Every potato lands in exactly one bin, and one that's on a boundary goes to the heavier "
        "side. Drag the piles sideways to slide the slots, or point at a potato for its weight."
      </dd>
      <dt><Icon name={icons.ruler}/>"Neither ruler is always right"</dt>
      <dd>
        "By grams suits sizes that are each about as scattered as the next. By proportion suits a "
        "harvest whose big potatoes scatter more than its small ones, or one with a giant. There, "
        "20 g to 40 g is as long as 200 g to 400 g, and 20% is the length from 100 g to 120 g. But "
        "it can blur heavy sizes together, such as 150 g and 245 g, so if they disagree, try both."
      </dd>
      <dt><Icon name={icons.flower}/>"The vine needs no bins"</dt>
      <dd>
        "Each potato is blurred into a small bell curve, and the vine adds them up. The smoothing "
        "is the bell's standard deviation. With more of it, small peaks melt into their neighbors."
      </dd>
      <dt><Icon name={icons.sprout}/>"A root grows for as long as its peak lasts"</dt>
      <dd>
        "Deeper soil is heavier smoothing. A gold root reaches the dashed line, so its peak is "
        "sturdy. A blue one is a stray, which gets there with under {fewest_in_a_size} potatoes."
      </dd>
      <dt><Icon name={icons.flag_triangle_right}/>"A pennant marks a hump with a sturdy root"</dt>
      <dd>
        "It goes on the tallest hump around each sturdy peak, and the other humps get a question "
        "mark. A sturdy peak is a good hint and not a proof, since luck can make one, and two "
        "sizes that are close can pass for one."
      </dd>
      <dt><Icon name={icons.signpost}/>"A stake marks where to divide the sizes"</dt>
      <dd>
        "A red stake stands at a round weight near the bottom of each dip in the vine, from the "
        "lightest size to the heaviest. Bag the potatoes on either side of it apart. A potato of "
        "exactly that weight goes in the heavier bag. With more than three such dips, there are no "
        "stakes."
      </dd>
    </dl>
  </section>
}
