// Saves a table as a file that a spreadsheet can open.
import browser
import csv

// The first column names the row, so a room such as 3-12 is marked as text and not read as a date.
pub fn download(name: Str, rows: [List<Text>]) {
  var sheet = csv.Writer.for_people(',', [:words])
  for row in rows { sheet.write_row(row) }

  // Without the byte-order mark, Excel garbles accented names.
  Files.download(File(["\u{feff}{sheet.take_text()}"], "{name}.csv"))
}
