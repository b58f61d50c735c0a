// Reads towns.csv, which says which coastal points belong to each town.
import ./sheet { Problem }

// `points` has positions in `Towns.points`.
pub data Town { name: Text, points: List<Size> } where points.size > 0

// `points` has the position of each point that some town needs, by its name.
pub data Towns { list: List<Town>, points: Map<Text, Size> }

pub fn read_towns(bytes: [u8]) -> Towns {
  var points = Map<Text, Size>(), by_town = Map<Text, List<Size>>()
  sheet.each_row(bytes, ["town", "point"], row => {
    [town, point] = row.cells else panic("a row has a cell for each column")
    if town.is_empty() { fail row.problem("the town has no name") }
    if point.is_empty() { fail row.problem("the point has no name") }
    next = points.size
    by_town.get_or_insert(town, []).push(points.get_or_insert(point, next))
  })

  if by_town.is_empty() { fail Problem { line: none, message: "it has no towns" } }
  Towns { list: by_town.map((name, own) => Town { name, points: own }), points }
}
