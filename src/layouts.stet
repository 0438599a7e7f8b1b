// The combinations of byte order, marker width and number format that a file may have.
import ./hints { Grid }
import ./numbers { NumberFormat }
import ./records { Framing, Record, framings }

pub data Layout { framing: Framing, format: NumberFormat }

pub fn Layout.fills(self, grid: Grid, record: Record) -> Bool {
  record.size() == grid.cells * @format.width
}

pub const all_layouts: List<Layout> =
  framings.flat_map(framing => NumberFormat.all.map(format => Layout { framing, format }))

claim every layout: Layout { all_layouts.has(layout) }

pub Layout is Shown {
  fn text(self) -> Text { "{@framing.name()}-{@format.name}" }
}

pub Layout is FromText {
  misfit =
    "has to be like big-4-ibm32: big or little; 2, 4 or 8; and ieee32, ibm32, ieee64 or ibm64"

  fn read(text: Str) -> Layout? { all_layouts.first_where(layout => layout.text() == text) }
}
