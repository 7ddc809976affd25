// Reads back a chart's path, for the tests of its geometry and of the page.

// The cells that a band's path fills, each as its column and its row from the top.
pub fn cells_in(path: Str) -> List<(Int, Int)> {
  var cells = List<(Int, Int)>()
  for run in path.replace("h-1z", "").replace("h1v", " ").split('M') {
    if run.is_empty() { continue }
    [column, top, height] =
      run.words().list().filter_map(it => it.to_int()) else panic("a run is three numbers")
    for row in top..top + height { cells.push((column, row)) }
  }

  cells
}
