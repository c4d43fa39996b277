// The picture's figures, as tables.
import fields
import extra/data_table { column }
import widgets/tabs
import ./garden
import ./rules/bins { Bin }
import ./rules/peaks { Peak, Verdict }
import ./rules/weight { grams, in_grams }
import ./words

table Sheet | label: Str {
  peaks     | "Peaks"
  bins      | "Bins"
}

pub view Ledger() {
  var sheet = Sheet.peaks

  <section class="panel ledger">
    <header>
      <h2>"The ledger"</h2>
      <tabs.Tabs
        id="ledger"
        aria-label="Ledger"
        items={Sheet.all}
        selected={@sheet}
        on.select={@sheet = value}
      >
        view label(tab) { {tab.label} }
      </tabs.Tabs>
    </header>
    <tabs.Panel id="ledger">
      match @sheet {
        :peaks => <PeakTable/>
        :bins => <BinTable/>
      }
    </tabs.Panel>
  </section>
}

data PeakRow { id: Int, weight: Int, levels: Int, lifespan: Text, potatoes: Int?, verdict: Verdict }
PeakRow is fields.Fields

// A fleeting peak's potatoes belong to another by the end of the range, so they're counted there.
fn peak_row(peak: Peak) -> PeakRow {
  PeakRow {
    id: peak.root.path[0].peak,
    weight: peak.name,
    levels: peak.root.path.size,
    lifespan: words.lifespan(peak, garden.survey),
    potatoes: if peak.lasts() { peak.potatoes } else { none },
    verdict: peak.verdict,
  }
}

view PeakTable() {
  live columns = [
    column("weight", "Peak near"),
    column("levels", "Lasts to"),
    column("potatoes", "Potatoes", numeric: true),
    column("verdict", "Verdict"),
  ]
  live rows = garden.peaks.map(peak => peak_row(peak)).sorted_by(row => -row.levels)
  live table = data_table.table(@rows, row => "{row.id}", @columns, is_paged: false)

  <data_table.Table table={@table} label="Peaks" cards={false} class="sheet peaks">
    view cell(row, field) {
      match field {
        "weight" => "{grams(row.weight)}"
        "levels" => "{row.lifespan}"
        "verdict" => <span class="badge {row.verdict.name}">{row.verdict.name}</span>
        else => "{@table.cell_text(row, field)}"
      }
    }
  </data_table.Table>
}

data BinRow { from: Int, span: Text, count: Int, weights: Text }
BinRow is fields.Fields

fn bin_row(bin: Bin) -> BinRow {
  weights = bin.potatoes.map(potato => garden.harvest.weights[potato]).sorted()
  BinRow {
    from: bin.from,
    span: words.bin_span(bin),
    count: weights.size,
    weights: weights.map(weight => in_grams(weight)).join(", "),
  }
}

view BinTable() {
  live columns = [
    column("from", "Bin", width: 180),
    column("count", "Potatoes", width: 110, numeric: true),
    column("weights", "Grams", sortable: false, cell_class: "weights"),
  ]
  live rows = garden.bins.map(bin => bin_row(bin))
  live table = data_table.table(@rows, row => "{row.from}", @columns, is_paged: false)

  <data_table.Table table={@table} label="Bins" class="sheet">
    view cell(row, field) {
      if field == "from" { "{row.span}" } else { "{@table.cell_text(row, field)}" }
    }
  </data_table.Table>
}
