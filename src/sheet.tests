data Pet { name: Text, owner: Text, remarks: Text = "" }
Pet is csv.Csv

test "a file is read just if its header has the required columns, with or without rows" {
  columns = ["name", "owner", "remarks", "other"].filter(_ => each(true, false))
  row_count = each(0, 1, 2)
  text = "{columns.join(",")}\n".repeat(1 + row_count)
  if columns.has("name") and columns.has("owner") {
    var rows_read = 0
    each_row<Pet>(text, ["remarks"], (_, _) => { rows_read += 1 })
    expect rows_read == row_count
  } else {
    expect each_row<Pet>(text, ["remarks"], (_, _) => {}) fails Mistake { .. }
  }
}
