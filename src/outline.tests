fn shape(nodes: [Node]) -> Text {
  nodes.map(node => "{node.keyword}({shape(node.children)})").join(" ")
}

test "indentation makes the tree" {
  expect shape(read("a\n  b\n      c\n  d\ne\n\tf\n")) == "a(b(c()) d()) e(f())"
  expect read("").is_empty()
}

test "a line is split into its parts" {
  expect read("\u{feff}# Ours\r\n\r\nPlace  Box #2 :at  90 cm, closed by lid,\r\n") == [
    Node {
      line: 3,
      keyword: "place",
      subject: "Box #2",
      details: ["at 90 cm", "closed by lid"],
      children: [],
    },
  ]
}

test "a line that isn't lined up is a mistake" {
  expect read("a\n    b\n  c") fails Mistake {
    line: 3,
    message: "This isn't lined up with line 2.",
  }

  expect read("a\n  b\n\tc") fails Mistake { line: 3, .. }
  expect read("a\n\tb\n    c") fails Mistake { line: 3, .. }
  expect read("  a\nb") fails Mistake { line: 2, .. }
}
