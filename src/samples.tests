// What the tests of several modules share.
import csv
import server/scenarios { main_host }

pub const riverton = """
  id,name,level,parent
  city,Riverton,city,
  north,North,district,city
  n1,North 1,ward,north
  n2,North 2,ward,north
  south,South,district,city
  s1,South 1,ward,south
  """

pub const ballot = """
  CONTEST|mayor|Mayor|city
  CANDIDATE|mayor|ng|Alice Ng|Green
  CANDIDATE|mayor|roy|Bo Roy|Blue
  """

// Puts a header and a correct trailer around lines, which may be separated by "; ".
pub fn feed_file(number: Int, body: Str) -> Text {
  text = body.replace("; ", "\n")
  lines = text.lines()
  votes = lines.sum(line => match line.split('|').list() {
    ["VOTE", _, count] | ["AREA", _, _, count] => count.to_int() else panic("expected a number")
    else => 0
  })

  "FILE|{number}\n{text}\nEND|{lines.size}|{votes}\n"
}

// The CSV writer quotes every cell of a row that has a minus sign, which makes no difference to a
// reader. This reads each row, checks that it's as wide as the header, and joins it again.
pub fn unquoted_rows(table: Str) -> List<Text> {
  rows = csv.rows(table, ',')
  if rows.any(row => row.size != rows[0].size) { panic("the table is ragged") }
  rows.map(row => row.join(","))
}

// Every file in out/tables on the simulated machine, by its path.
pub fn written_files() -> Map<Text, List<u8>> {
  var files = main_host().edit_disk(disk => copy disk.files)
  files.retain((path, _) => path.starts_with("out/tables/"))
  if files.is_empty() { panic("nothing was written") }
  files
}
