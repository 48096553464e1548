// Shows the changes in place, as [removed|added].
fn marked(original: Str, edited: Str) -> Text {
  var shown = "", at: Size = 0
  for change in changes(original, edited) {
    shown.add("{original[at..change.start]}[{original[change.start..change.end]}|{change.text}]")
    at = change.end
  }

  shown + original[at..]
}

test "a change is made of whole words, and of no more than changed" {
  expect marked("We recieve mail.", "We receive mail.") == "We [recieve|receive] mail."
  expect marked("up 3.5 now", "up 3.7 now") == "up [3.5|3.7] now"
  expect marked("a big red dog", "a small blue dog") == "a [big red|small blue] dog"
  expect marked("a big red dog", "the big red cat") == "[a|the] big red [dog|cat]"
  expect marked("yes we can", "yes, we can") == "yes[|,] we can"
  expect marked("今天很好", "今天不好") == "今天[很|不]好"
}

test "words that are inserted or deleted bring one space with them" {
  expect marked("a dog.", "a big dog.") == "a [|big ]dog."
  expect marked("a dog.", "a dog barks.") == "a dog[| barks]."
  expect marked("a big red.", "a red.") == "a[ big|] red."
  expect marked("a big red.", "a big.") == "a big[ red|]."
  expect marked("So it is", "it is") == "[So |]it is"
}

test "a change of spacing is a change" {
  expect marked("a  b c", "a b\nc\n") == "a[  | ]b[ |\n]c[|\n]"
  expect marked("One. Two.", "One.\n\nTwo.") == "One.[ |\n\n]Two."
}

test "changes in two paragraphs stay apart" {
  expect marked("Old\n\nteh end", "New\n\nthe end") == "[Old|New]\n\n[teh|the] end"
}

test "either text may be empty" {
  expect marked("", "") == ""
  expect marked("", "a b") == "[|a b]"
  expect marked("a b", "") == "[a b|]"
}

test "an editor's line endings and byte-order mark aren't changes" {
  expect marked("a\nb\n", "\u{feff}a\r\nb\r\n") == "a\nb\n"
  expect marked("\u{feff}a\r\n", "a\nb\n") == "\u{feff}a\r\n[|b\r\n]"
  expect marked("a\r\nb\n", "a\r\nb\n") == "a\r\nb\n"
}

test "a deleted sentence, item or paragraph is one whole change" {
  expect marked("Hi. The cat saw the dog run. The dog barked.", "Hi. The dog barked.")
    == "Hi.[ The cat saw the dog run.|] The dog barked."
  expect marked("- a\n- b\n- c\n", "- a\n- c\n") == "- a\n[- b\n|]- c\n"
  expect marked("We won.\n\nWe lost.\n\nWe left.", "We won.\n\nWe left.")
    == "We won.\n\n[We lost.\n\n|]We left."
  expect marked("We won.\n\nWe lost.\n", "We won.\n") == "We won.[\n\nWe lost.|]\n"
}

test "an inserted sentence is one whole change" {
  expect marked("Hi. The dog barked.", "Hi. The cat saw the dog run. The dog barked.")
    == "Hi. [|The cat saw the dog run. ]The dog barked."
}

test "an edit among repeated words is the same change whatever else was edited" {
  (start, end) = (each("We saw", "I saw", "saw", "So we all saw"), each("go.", "run.", "go. Bye."))
  found = changes("We saw that the the dog would go.", "{start} that the dog would {end}")
  expect found.has(Change { start: 15, end: 19, text: "" })
}

test "replacing one of two equal words is one change" {
  (start, end) = (each("We", "I"), each("go", "run"))
  expect marked("We saw that that dog would go", "{start} saw how that dog would {end}")
    .contains("saw [that|how] that dog")
}

test "a sentence's last word and the sentence after it are separate changes" {
  (start, end) = (each("We", "I"), each("go", "run"))
  original = "We had a wrod. It was short. Then we had to go"
  expect marked(original, "{start} had a word. Then we had to {end}")
    .contains("[wrod|word].[ It was short.|] Then")
  expect marked(original, "{start} had a word. Just one. It was short. Then we had to {end}")
    .contains("[wrod|word]. [|Just one. ]It")
}

test "a rewrite isn't split at a word that it shares by chance" {
  expect marked(
    "So sales fell badly in our northern region.",
    "So we lost ground in Leeds and York.",
  ) == "So [sales fell badly in our northern region|we lost ground in Leeds and York]."
  expect marked("One two three. Four five six.", "A b c. D e f.")
    == "[One two three|A b c]. [Four five six|D e f]."
}

table Piece | text: Str {
  the       | "the "
  cat       | "cat "
  bare      | "cat"
  accented  | "é"
  stop      | ". "
  comma     | ","
  space     | " "
  line      | "\n"
  paragraph | "\n\n"
}

fn expect_round_trip(original: Str, edited: Str) {
  var rebuilt = "", at: Size = 0
  for index, change in changes(original, edited) {
    expect index == 0 or change.start > at
    expect change.text != original[change.start..change.end]
    rebuilt.add(original[at..change.start] + change.text)
    at = change.end
  }

  expect rebuilt + original[at..] == in_style_of(original, edited)
}

test "making every change gives the copy" (original: List<Piece>, edited: List<Piece>) {
  expect_round_trip(original.map(it => it.text).join(""), edited.map(it => it.text).join(""))
}

test "making every change gives the copy, whatever its characters" (original: Text, edited: Text) {
  expect_round_trip(original, edited)
}

test "a copy that wasn't edited has no changes" (text: Text) {
  expect changes(text, text).is_empty()
}

table Ending | text: Str {
  lf         | "\n"
  crlf       | "\r\n"
}

data Line { text: Piece, ending: Ending }

fn joined(lines: [Line], ending: Ending?) -> Text {
  lines.map(it => it.text.text.trim_chars("\n") + (ending else it.ending).text).join("")
}

// The claim on `changes` ends at `in_style_of`, so this checks it against the rule in NOTES.md.
test "a copy takes only the original's line endings and byte-order mark" (
  original: List<Line>,
  edited: List<Line>,
) {
  (mark, copy_mark) = (each("", "\u{feff}"), each("", "\u{feff}"))
  endings = Set.of(original.map(it => it.ending)).keys()
  ending: Ending? = if endings.size == 2 { none } else { endings.first() else :lf }
  expect in_style_of(mark + joined(original, none), copy_mark + joined(edited, none))
    == mark + joined(edited, ending)
}

// Shows the changes, where the words in brackets are to be left intact.
fn around_intact(marked: Str, edited: Str) -> Text {
  original = marked.replace("[", "").replace("]", "")
  range = (marked.find_or_end('['), marked.find_or_end(']') - 1)
  found = exactly(original, edited, [range])
  found.map(it => "{it.start}:{original[it.start..it.end]}>{it.text}").join("|")
}

test around_intact {
  "See [the dog].", "See the cat and the dog." => "4:>the cat and "
  "See the cat and [the dog].", "See the dog." => "3: the cat and>"
  "a b c [x] d e f", "g h i x j k l"           => "0:a b c>g h i|8:d e f>j k l"
  "a b c x[] y d e f", "g h i x y j k l"       => "0:a b c>g h i|10:d e f>j k l"
  "So [a] dog\n", "So no dog\r\n"              => "3:a>no|8:\n>\r\n"
}
