test "a word that begins with an underscore is taken for a mark" {
  expect words_led_by_letter_or_digit("_Staff_ numbers fell.").map(it => it.text)
    == ["numbers", "fell"]
}
