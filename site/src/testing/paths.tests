// Reads back the paths of the chart and the map, for the tests of their geometry and of the page.

// The cells that a band's path fills, each as its column and its row from the top.
pub fn cells_in(path: Str) -> List<(Int, Int)> {
  var cells = List<(Int, Int)>()
  for run in path.replace("h-1z", "").replace("h1v", " ").split('M') {
    if run.is_empty() { continue }
    [column, top, height] =
      run.words().list().filter_map(it => it.to_int()) else panic("a run is three numbers")
    for row in top..top + height { cells.push((column, row)) }
  }

  cells
}

// The points that one of the map's lines, or one of its sets of dots, goes through.
pub fn corners_in(path: Str) -> List<(F64, F64)> {
  numbers = path.replace("h0", "").replace("M", " ").replace("L", " ").words().list()
  var corners = List<(F64, F64)>()
  for pair in numbers.filter_map(it => it.to_float()).chunks(2) { corners.push((pair[0], pair[1])) }
  corners
}
