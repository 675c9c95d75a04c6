// Saves a table as a file that a spreadsheet can open.
import browser
import csv

pub fn download(name: Str, rows: [List<Text>]) {
  var sheet = csv.Writer.for_people(',')
  for row in rows { sheet.write_row(row) }

  // Without the byte-order mark, Excel garbles accented names.
  Files.download(File(["\u{feff}{sheet.take_text()}"], "{name}.csv"))
}
