fn listed(text: Str) -> Text { split(text).map(word => word.text).join("|") }

expect listed("") == ""
expect listed(" One, (two)\nthree. ") == "One|,|(|two|)|three|."
expect listed("don't it’s well-known 'quoted' a--b") == "don't|it’s|well-known|'|quoted|'|a|-|-|b"
expect listed("$1,250.75 at 9:30 on 1/2, a,b") == "$|1,250.75|at|9:30|on|1/2|,|a|,|b"
expect listed("ann@example.com.") == "ann@example.com|."
expect listed("cafe\u{301} Привет 报告 👍🏽") == "cafe\u{301}|Привет|报|告|👍🏽"
expect listed("a \n \n\n  b\r\n\r\nc") == "a|\n \n\n|b|\r\n\r\n|c"

test "the words are in order, with only spacing between them" (text: Text) {
  var at: Size = 0
  for word in split(text) {
    expect text[at..word.start].is_blank() and not word.text.is_empty()
    expect text[word.start..word.end()] == word.text
    at = word.end()
  }

  expect text[at..].is_blank()
}
