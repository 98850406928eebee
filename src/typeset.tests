fn wrapped(text: Str, width: Int) -> List<Text> {
  var column = Column(width, :start)
  column.add(text, :body, "black")
  column.lines.map(line => line.text)
}

expect wrapped("Flat 4, Canal Wharf", 90) == ["Flat 4, Canal", "Wharf"]
expect wrapped("東京都千代田区", 70) == ["東京都千", "代田区"]

test "text fits on one line of its own width" {
  expect wrapped("a household moves out", width_of("a household moves out", :body)).size == 1
}

test "every line fits, and nothing but space is lost" (words: List<(Bool, u8)>) {
  text = words
    .map(((is_wide, length)) => (if is_wide { "W" } else { "é" }).repeat(length % 30))
    .join(" ")
  lines = wrapped(text, 120)
  expect lines.all(line => width_of(line, :body) <= 120)
  expect lines.join("").replace(" ", "") == text.replace(" ", "")
}

test "text can't become markup" {
  var column = Column(400, :middle)
  column.add("<script> & co", :body, "black")
  expect column.draw(0, 0).xml().contains(">&lt;script&gt; &amp; co</text>")
}
