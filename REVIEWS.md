# Reviews

## 2027-01-06, second review, at 21fc103
I found three more bugs. The code hasn't changed since the review below, so its two are still open.

### Bugs
In the first two, report.txt is "We had a big rise in loans.", ann.txt is "We had a large rise in loans.", and bob.txt is "We had a big rise in visits." Each ends with a line ending, and both copies are listed.

**1. Alt-Backspace or Alt-B in the box throws away what she has typed, and her next letters make choices.** These are the usual terminal keys to delete a word and to go back one. They send the bytes 1B 7F and 1B 62.
1. Press E, type "realy", and press Alt-Backspace.
2. Go on typing "fairly ".

- Right: the box stays open, and the key either edits or is ignored. README.md gives only Ctrl-S and Escape as ways out of it, and she pressed neither. Alt-Left does move by a word there.
- Seen: the box closes with no message, its text is lost, and `u` says "There's nothing to undo." The "a" of "fairly" then accepts Ann's proposal, and its "r" rejects Bob's. Both choices go into choices.json.

**2. Saving overwrites her hand edit, if that made the report match an earlier save.**
1. Press a, s, a, s and q. The report is "We had a large rise in visits."
2. In settled/final-report.txt, change "visits" back to "loans" by hand.
3. Run again, and press s.

- Right: her version is kept as edited-1-final-report.txt. NOTES.md says that a file that she has edited since is renamed, "and never replaced". That does happen if she writes "books" in step 2.
- Seen: the report has "visits" again, there's no edited-1 file, and the message is the usual "Saved".

**3. A copy whose line endings are a lone CR, as in old Mac text, gives a proposal for each.** The original is `One.\nTwo.\n`, and ann.txt is `One.\rTwo.\r`.

- Right: no proposals. NOTES.md says that a copy's line endings "are made to match the original's, and aren't proposals".
- Seen: two proposals, each `¶ → <U+000D>`, and Ann's note says "You made 2 suggestions". With two such copies, `g` accepts them all, and the report has no LF left. An original with CR and a copy with LF gives such proposals too, and the note puts all of them on line 1.

### For the owner to decide
I saw each of these. None plainly breaks a written rule.
- **If one colleague swaps two similar lines, another's correction lands on the wrong line.** The original has "Ann earns 100 a day." and then "Bob earns 200 a day." Chen only swaps the lines, and Dalia makes Ann's "100 a week". The swap shows as four one-word changes, where NOTES.md describes a move as a cut and an addition, and nothing clashes. Accepting all five gives "Bob earns 200 a week." and "Ann earns 100 a day.", and Dalia is told that hers was used. README.md's limits don't warn of this.
- **A colleague's cut counts as used though the words are still in the report.** Bob cuts a sentence, and Ann moves it up by one. With both of Ann's proposals accepted, Bob's cut is too. It's the same if she types a cut sentence back in, one sentence further on.
- **Cuts of neighboring indented items clash.** In a list of `  - one`, `  - two` and `  - three`, Ann cuts the second and Bob the third. Only one cut can be accepted, and Bob's note says that she "took another suggestion for the same words". Indented paragraphs can clash likewise. A list with no indent didn't.
- **One correction can show as two alternatives, which `g` leaves.** That happens if one copy has "é" as one character and the other as "e" with a combining accent, and both rows then read "cafe → café". It also happens if the corrected word wraps to the next line in one copy.
- **More kinds of number and word can be mixed into one that nobody wrote.** For full-width "３．５", "４．５" and "３．７" give "４．７". So it is with the Arabic decimal mark, and with "well‑known" if its hyphen is a non-breaking one.
- **A version in a file's name is taken for the reviewer.** ann/report-v2.txt gets note-for-v2.txt, and "report (1).txt" gets note-for-1.txt.

### What I tried
All of it was in the built program, on a terminal.
- Alt and Ctrl keys in the box, pastes of up to 5 MB, a paste outside the box, suspending and resizing with the box open, and SIGHUP, SIGTERM and SIGINT.
- A report that was edited or deleted by hand, a second version of a copy, a copy from a named pipe, and the original listed as a copy.
- Swapped words, sentences and lines beside another colleague's edit, and lists, indents and tabs.
- 3,800 generated sessions of choices and typing. The texts had form feeds, lone CRs, blank lines with spaces, stray combining marks, flags, invisible characters, and marks inside words and numbers. None crashed, resuming gave the same report, and rejecting everything gave the original.
- Large inputs of other shapes: 1.3 MB of hard-wrapped prose with a one-line reply as a copy, tables of 10,000 rows, a 2 MB word, and 200,000 dashes. Each step took under a second. The slowest was 300,000 Chinese characters with 63,000 proposals, at 4 s to start and 4 s to keep a wording.

## 2027-01-06, at 338c19d
I found two bugs. Both need the copies to change between runs. I found none in a review whose copies stay the same.

### Bugs
In both, report.txt is "We had a big rise in loans.", ann.txt is "We had a large rise in loans.", and bob.txt is "We had a big rise in visits." Each ends with a line ending.

**1. A wording that she typed away comes back into the report, with no warning.**
1. Run with ann.txt and bob.txt. Press E, replace "big" with "large", press Ctrl-S, and quit. It's now one proposal, hers and ann's.
2. Run with only bob.txt. Press Home and E, replace "large" with "big", press Ctrl-S, and save. The report is the original.
3. Run with both copies again, and save.

- Right: "We had a big rise in loans." NOTES.md says that an accepted proposal stays accepted "unless she typed over it", and that her proposals have "the latest choice about each", whichever copies are listed. Her latest choice was to take "large" out.
- Seen: "big → large" is accepted again. The report is "We had a large rise in loans.", and ann's note says "I used 1". It's the same if, in step 2, she retypes it as "huge" and then rejects that.

**2. `u` can't bring back her wording if typing it away empties the queue.**
1. Run with ann.txt. Press E, type "really ", press Ctrl-S, and quit.
2. Replace ann.txt with an unchanged copy of the original, or list such a copy instead, and run again. Hers is the only proposal.
3. Press E, delete "really ", press Ctrl-S, and then `u`.

- Right: "really" is back and accepted. README.md says that `u` undoes all that keeping a wording did.
- Seen: the screen says "Nothing to settle", and `u` does nothing and says nothing. The wording is gone from choices.json too.

### For the owner to decide
Each of these follows the rules as they're written, and could still hurt. I saw each one.
- **`g` can take half of a move.** Ann and Bob move one paragraph to different places. `g` accepts the cut, which they share, and neither addition. A save then has no such paragraph, and says only that proposals are still open. Likewise, for "rained .We", Ann's "rained. We" and Bob's "rained. They" make `g` give "rained.We". Should `g` leave these?
- **One colleague's copy, listed twice, counts as two colleagues.** With ann.txt and a second download, "ann (1).txt", or a link to it, `g` accepts all of Ann's proposals. Rule 13 rests on the file names alone. Should identical copies bring a warning?
- **`g` can displace a choice about a copy that's left out.** Accept Ann's "large". In a run without her copy, `g` accepts Bob and Chen's "huge". With all three listed, "large" is ruled out, since the later run wins, and no message says so. Is that within rule 13?
- **Ctrl-C in the box ends the program at once,** and loses what was typed there. Someone may press it to copy.
- **The limits in README.md are real.** Accepting both proposals gave "a the library", "big red big dog", and a last line that ends in a space. "We went to to town" lost its "to" altogether: Ann's "out to town" and Bob's "to the town" gave "We went out the town."
- **A number that's grouped with spaces is several words.** For "1 200 000", Ann's "2 200 000" and Bob's "1 200 500" don't clash, and give "2 200 500", which nobody wrote.
- **If the original mixes line endings,** a copy that evens them out gives proposals that read "¶ → ¶", on the screen and in the note.

### What I tried
All of it was in the built program, on a terminal.
- `g`: twice, undone, under each dialog, with split colleagues, and with an empty original.
- 1,200 generated sessions of choices, `g`, typing, undoing, and kills with the copies then listed in another order. The texts had repeated words, Chinese, Thai, emoji, CRLF and byte-order marks. The report was always just what was typed, undoing and resuming gave the same report, and rejecting everything gave the original.
- Control characters in the files and in a paste, odd file names, and terminals down to one cell.
- Links from the folder to the inputs, an edited report, a folder removed during a run, a choices.json cut short, and a changed original. No input was written to.
- Books of 200,000 words, with copies that were re-wrapped, in capitals, halved, doubled, empty or unrelated. Starting, `g`, saving and keeping a wording each took under a second.
- Two contrived books were slower. With 25,000 accepted pairs of cuts that share a space, E took 7 s and Ctrl-S 24 s. With 25,000 accepted fixes in one paragraph, pasting 11,000 bytes of the original back took 6 s.
