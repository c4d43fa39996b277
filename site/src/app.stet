import ./controls { RangeControls, Sacks, SlotControls }
import ./findings { Findings }
import ./gallery { Gallery }
import ./hand
import ./ledger { Ledger }
import ./legend { Legend }
import ./picture { Picture }

view Page() {
  <main on.keydown.escape={hand.cancel()}>
    <header>
      <hgroup>
        <h1>"The Potato Sorting Belt"</h1>
        <p>"Did you really grow two sizes, or is it just the bins?"</p>
      </hgroup>
      <Sacks/>
    </header>
    <div class="bench">
      <Picture/>
      <aside>
        <Findings/>
        <SlotControls/>
        <RangeControls/>
      </aside>
    </div>
    <Gallery/>
    <div class="notes">
      <Legend/>
      <Ledger/>
    </div>
  </main>
}
