const models: List<Variant> = [
  Variant { id: 1, name: "Basic", boards: 1 },
  Variant { id: 2, name: "Pro", boards: 1 },
]

fn rows(text: Str) -> List<Row> { read(text, models).rows }

fn notes_in(text: Str) -> List<Text> { rows(text).map(row => row.note) }

test "columns are found by their headings, below any title" {
  list = read(
    "Main board, rev B\n\nItem,Qty,Designator,Value,Tol,Power,Case,MPN,Remark,SPQ\n1,3,\"R1-R2, R7\",4k7,1%,1/16W,0402,RC04,pro only,\"5,000\"",
    models,
  )
  expect list.snags.is_empty() and list.columns[0].use is none
  expect list.rows == [
    Row {
      line: 4,
      labels_cell: "R1-R2, R7",
      labels: ["R1", "R2", "R7"],
      quantity: "3",
      cells: Cells { value: "4k7", package: "0402", ratings: "1% 1/16W", number: "RC04" },
      note: "pro only",
      reel: 5000,
      doubts: [],
      numbers: ["RC04"],
    },
  ]
}

test "headings can be in Chinese" {
  row = rows("位號\t規格\t封裝\t備註\nC1、C2\t100nF\t0402\tBasic不上件")[0]
  expect row.labels == ["C1", "C2"] and row.cells.value == "100nF" and row.note == "Basic不上件"
}

test "Comment is the value only if nothing else is" {
  expect rows("Ref,Comment\nR1,10k")[0].cells.value == "10k"
  expect notes_in("Ref,Comment,Value\nR1,DNP,10k") == ["DNP"]
}

test "labels that wrap onto the next row stay with their part" {
  expect rows("Ref\tPart\nC1,C2,\t1u\nC3\t\nC4\t").map(row => row.labels.join(" "))
    == ["C1 C2 C3", "C4"]
}

test "a quantity that doesn't match the labels is doubted" {
  expect rows("Ref,Qty,Value\nR1-R8,7,1k")[0].doubts.map(doubt => doubt.text)
    == ["The row's quantity is 7, but it has 8 labels."]
  expect rows("Ref,Qty,Value\nR1-R8,{each("8", "8.0", "")},1k")[0].doubts.is_empty()
}

test "so are cells that have slipped" {
  expect rows("Ref,Value\nR1,R2,1k")[0].unclear.map(doubt => doubt.text)
    == ["The row has more cells than there are headings."]
}

test "a note is noticed outside its column" {
  expect notes_in("Ref,Value,Description,Assembly\nR1,1k,thick film,omit on basic\nR2,1k,DNP,SMT")
    == ["omit on basic", "DNP"]
  expect rows("Ref,Value\nR1,1k (pro only)")[0].unclear.size == 1
  struck = rows("Ref,Value\nR1,1k/NC")[0]
  expect struck.doubts.is_empty() and struck.unclear.is_empty()
}

test "a column of ticks for each variant becomes notes" {
  expect notes_in("Ref,Value,Basic,Pro\nR1,1k,Y,\nR2,1k,,DNP\nR3-R4,1k,2,X\nR5-R6,1k,1,") == [
    "fit on Basic; fit on Pro",
    "omit on Basic; omit on Pro",
    "fit on Basic; Pro: X?",
    "Basic: 1?; fit on Pro",
  ]
}

expect notes_in("Ref,Value,Fitted\nR1,1k,yes\nR2,1k,no\nR3,1k,") == ["", "DNP", "DNP if “”?"]
expect notes_in("Ref,Value,DNP\nR1,1k,\nR2,1k,x\nR3,1k,basic") == ["", "DNP", "DNP basic"]

test "no line is dropped without a word" {
  list = read("Ref,Value\n,M3 screw\nR8-R1,1k\nR1 R3-C4,1k", models)
  expect list.snags.map(snag => snag.line) == [2, 3, 4]
  expect list.rows.map(row => row.labels) == [["R1"]]
  expect read("R1,10k", models).snags.size == 1
}

test "no text makes it panic or hang" (text: Text) {
  _ = read("Ref,Value,Basic,Note\n{text}", models)
}

test "no column that may hold a rating is passed over" {
  cells = rows("Ref,Part,Value,Working Voltage,Mfr Part Number 1\nC1,X7R cap,1u,50V,CL10")[0].cells
  expect cells == Cells { value: "1u", ratings: "50V", number: "CL10", description: "X7R cap" }
}

test "a part number is found however its heading is put together" {
  whose = each("", "Manufacturer ", "Mfr. ", "MFG_")
  heading = "{whose}{each("Part", "Part #", "Part＃", "P/N", "PN", "Part No.", "Part Number")}"
  cells = rows("Ref,Part,{heading}\nC1,1u,CL10")[0].cells

  // A plain Part is the value, even beside another.
  expect cells == Cells { value: "1u", number: if heading == "Part" { "" } else { "CL10" } }
}

test "a column isn't reported if it's blank, or only seems to be about fitting" {
  list = each(
    "Ref,Value,Exclude from BOM,Qty (Pro)\nR1,1k,,",
    "Ref,Value,Mount,RoHS\nR1,1k,SMD,N",
    "Ref,Value,Wavelength (nm)\nD1,LED,525",
    "Ref,Value,Product,pro\nR1,1k,Lamp,Y",
  )
  expect read(list, models).snags.is_empty()
  expect read("Ref,Value\nR1,1k", [Variant { id: 1, name: "Value", boards: 1 }]).snags.is_empty()
}
