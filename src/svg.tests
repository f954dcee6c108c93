test "names can't break out of the markup" {
  shapes: List<Html> = [text("strong", 1.0, 2.5, "<b>&\u{1}"), dot("reading", 0.0, 0.0, "</title>")]
  image = document("Study", Block { width: 10.0, height: 10.0, shapes }, 0.0)
  expect image.contains("x='1' y='2.5'>&lt;b&gt;&amp;\u{fffd}</text>")
  expect image.contains("<title>&lt;/title&gt;</title>")
}

test "a document has room for its stacked blocks and its border" {
  blocks = [
    Block { width: 30.0, height: 10.0, shapes: [] },
    Block { width: 20.0, height: 5.0, shapes: [] },
  ]
  image = document("Study", stack(blocks, 4.0), 1.0)
  expect image.contains("viewBox='0 0 32 21'") and image.contains("translate(0 14)")
}
