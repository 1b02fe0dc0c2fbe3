const rows: List<Row> = [
  Row { powder_id: "c", name: "China clay", tolerance: 0, book: none, counted: none },
  Row { powder_id: "s", name: "Silica", tolerance: 0, book: none, counted: none },
]

test "lines are matched by name, in any order, and a blank isn't a zero" {
  text = each("SILICA\t12.5\r\n\r\nchina clay\t\t0\r\n", "Silica; 12.5\nChina clay;;0")
  expect read(text, rows) == Reading {
    weights: [
      Pasted { powder_id: "s", book: 12.5, counted: none },
      Pasted { powder_id: "c", book: none, counted: 0 },
    ],
  }
}

test "each line that can't be used is explained" {
  expect read("Talc;1\nSilica;1,250\nSilica;-1\nSilica;1;2;3\nSilica;1\nsilica;2", rows).problems
    == [
      "There's no powder called “Talc”.",
      "“1,250” isn't a weight in kilograms, such as 1250.5.",
      "“-1” isn't a weight in kilograms, such as 1250.5.",
      "Silica needs one or two weights.",
      "Silica is listed twice.",
    ]
}

test "no text gives a powder two lines" (text: Text) { expect read(text, rows).weights.size <= 2 }
