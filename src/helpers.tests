// Shorthand that several modules' tests share.
import ./hints { Grid, Range }
import ./layouts { Layout }

pub fn grid_of(text: Str) -> Grid { Grid.read(text) else panic("it's a grid") }
pub fn layout_of(text: Str) -> Layout { Layout.read(text) else panic("it's a layout") }

pub fn ranges_of(text: Str) -> List<Range> {
  text.words().map(word => Range.read(word) else panic("it's a range"))
}
