fn replacing(before: Str, after: Str) -> (Text, Text) {
  versions(before, Change { start: 0, end: before.size, text: after }, max_bytes: 20)
}

expect replacing(" big", "") == ("big", "")
expect replacing("  ", " ") == ("··", "·")
expect replacing(" ", "\r\n\r\n") == ("·", "¶¶")
expect replacing(" ", "\u{a0}") == ("·", "<U+00A0>")
expect replacing("", "a\x1b[2J\u{200b}") == ("", "a<U+001B>[2J<U+200B>")
expect replacing("", "é".repeat(11)) == ("", "é".repeat(10) + "…")
expect visible("❤️ 👩‍💻", false) == "❤️ 👩‍💻"

expect listed(["ann"]) == "ann"
expect listed(["ann", "bob", "cy"]) == "ann, bob and cy"
