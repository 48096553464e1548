# Notes

## Open questions about the spec
None.

## Rules that must always hold
1. If I reject everything, my own wordings included, I get my original back, byte for byte.
2. Two proposals that change the same words differently are never both in my report.
3. The same choices give me the same report, in whatever order I made them.
4. No colleague's edit is lost: if I accept all of one colleague's proposals and no others, I get that colleague's copy.
5. I see an identical proposal once, with all its names, and I see ones that clash together.
6. A note tells a colleague that a suggestion was used only if all of it is in the report, and leaves none of theirs out. A cut counts as used even if its words were added elsewhere.
7. I never lose work: my original and the copies are never written to, and my choices and the wordings that I've kept outlast the program. Ctrl-C loses what's in the box.
8. Words or marks that two colleagues both put at one spot are never doubled by my accepting both of their proposals. This covers the repeats that are defined below.
9. Two proposals that together would run two words into one are never both in my report.
10. Taking two proposals that share only spacing loses no word that neither cuts, and leaves no doubled spacing.
11. What I keep in the box is exactly what my report then has there, and nothing outside that passage changes. Keeping is never refused.
12. My own wording obeys every rule that proposals do.
13. g never changes a choice that I've made about a proposal in the queue, and never accepts a proposal that only one listed copy has.
14. One u undoes all that one g did.
15. No key with Alt closes the box or makes a choice.
16. g never accepts half of a move, as that's defined below.
17. Saving never destroys an edit that I made by hand.

## Other rules that a user would notice
- A file that isn't UTF-8 text, such as a .docx, is refused.
- Re-wrapping a paragraph is a change, so a copy that an editor has re-wrapped gives many proposals about spacing.
- She may save while proposals are postponed. Their words stay as in the original, and the notes say that they aren't decided yet.
- A punctuation mark is a word of its own, but "don't", "well-known", "1,250.75" and "ann@example.com" are each one word. That isn't so with a non-breaking hyphen, or a full-width or Arabic decimal mark, and a number that's grouped with spaces is several words. Chinese, Japanese, Thai and similar scripts are compared a character at a time.
- Neighboring words that one colleague changed are one proposal. So is a rewrite that shares only a word or two with the old sentence.
- Text that was moved is usually two proposals: a cut and an addition. Similar lines that were swapped can show as changes to the words in which they differ.
- Proposals are identical only if they match byte for byte. So one correction is two alternatives if its accent is encoded differently, or if one copy also wraps the line there.
- A copy's line endings and byte-order mark are made to match the original's, and aren't proposals. That goes for rule 4 too. A line ending is LF or CR LF, and not a lone CR. If the original mixes line endings, each copy keeps its own, and those that differ are proposals.
- Two different insertions at one place clash, and so does an insertion inside words that another proposal changes.
- A cut removes words or marks with the spacing on one side of them, and puts nothing in their place. A paragraph break counts as spacing. Two cuts that have only spacing in common don't clash for that. Nor do a cut and an addition of words between the cut's words and its spacing, if the addition has spacing of its own on the side toward those words. Such a pair can still clash by another rule, and all other overlaps clash, as cuts of neighboring items in an indented list can. A cut and an addition that only touch keep the spacing that each has, even if the report then has no last line ending.
- With such a pair accepted, the cut words go, and so does spacing that both cuts take, unless it lies between two additions. The added words stay. Where spacings then come together, as all the accepted proposals leave them, one is kept: the one at the document's start or end; else a paragraph break; else none, if one side has none; else a line break. In a tie it's the earlier, so cutting all the text leaves no line ending.
- Two proposals meet if the original has nothing between them, or only spacing that isn't a paragraph break. They then clash if the earlier one's new wording ends with the same one or more words or marks that the later one's begins with. Whole words and marks are compared exactly, and spacing in the new wording is ignored, even a paragraph break. Meeting isn't a clash in itself, so a spelling and a comma after it can both be used.
- Two that don't meet clash if they're one addition made on either side of what lies between them. That is, the earlier one's new wording ends with what's between and then the added words, and the later one's begins with the added words and then what's between. One of the two may have just the added words, if there are some and neither wording is shorter than what's between. They don't clash if one colleague made both.
- Two also clash if they're one cut of something that the original has twice in a row. That is, their old wordings share words in either of those two ways, with paragraph breaks counted as words. A break that both take counts as the end of each. They don't clash if one colleague made both, or if both replace the same wording and neither just cuts it, as in "teh teh".
- Two clash if making just those two would run together words that stay separate when either is made alone, as in "10percent" or "2020,15". They don't clash in this way if one colleague made both, or over words that one of them runs together by itself.
- Alternatives that don't clash with each other can both be accepted, such as two fixes inside a sentence that a third colleague cut. A proposal that lies between two that clash is listed among their alternatives.
- Pressing a on a proposal that clashes with an accepted one is refused. It shows as "ruled out", and is open again if the other is given up.
- Postponed proposals come back when no undecided ones are left. Undo goes back to the start of this run.
- For g, she isn't a colleague, so a proposal that's hers and one colleague's isn't agreed. Each listed copy is one, even if it's the same as another.
- A move is a cut of three or more words, and an addition of exactly those words in that order, where one colleague made both. Marks and spacing are ignored, so the cut may leave a mark, and the addition may replace one. Capitals count, and so do marks inside a word. g leaves each half whatever she chose for the other.
- Agreed proposals that clash are counted as split, however many colleagues made each, and even if one is half of a move. Any other agreed half is counted as skipped, which the message gives last. If there are some of either, and g accepts none, the message begins "Accepted nothing."
- What g accepts rules out its rivals, as a does. A postponed rival then shows as "ruled out", and as postponed again if the other is given up. If g rules out the selected proposal, it has settled it, so the selection moves on.
- The box holds the report's paragraphs that the proposal reaches into, without a byte-order mark or the document's last line ending. Of a huge paragraph it holds about 8,000 bytes on each side of the proposal.
- A key that comes within about 50 ms of Escape counts as that key with Alt, even if it's a second Escape. Alt-Backspace and Ctrl-W delete back to a space.
- Enter and pasted line breaks are of the original's kind. If it mixes them, they're of the kind that it has more of.
- Each place that she changed in the box, compared word by word, becomes an accepted proposal of hers against the original. There's none where she only put the original's words back. With nothing changed, keeping after e is just A, and after E it makes no choice.
- An accepted proposal stays accepted unless she typed over it, or her change would clash with it, or the two wouldn't give just the spacing that she typed. Hers then takes in what's left of its wording. It's ruled out if it clashes with hers, and otherwise rejected. If it was her own, it's replaced.
- Putting back what a proposal removed, right beside it, is typing over it. For a cut, that's when all of its words are back, or she added words and more than half of those or of the cut's are the same. For any other proposal, it's when she added only words that it removed. Marks alone count if they began or ended what was removed, and so does spacing where a proposal closed it up. Accepted proposals that her typing makes cancel out are given up too.
- Her proposals clash and are grouped as one more colleague's would be, except that two of hers clash if together they'd run words together. One that's identical to a colleague's is one proposal, with both on it. They come back whichever copies are listed, with the latest choice about each.
- Typing away a wording of hers is her latest choice about it, whichever copies are listed then or later. In a copy that has it, it's rejected, or ruled out if it clashes with a wording of hers that's accepted. If she then gives that one up, it's open again, for a or g to accept.
- She gets no note. A suggestion that an accepted proposal of hers rules out has a heading of its own, even if another suggestion rules it out too, and doesn't count as used.
- A note names no other colleague, and quotes none of their suggestions. It quotes her wording only if that colleague proposed the same.
- Saving replaces the earlier report and notes, and removes the note of a colleague whose copy is no longer listed. A file that she has changed since it was last saved is renamed, as in edited-1-final-report.txt, whatever it now says, unless it's just what is about to be written. Every other file in the folder is left alone. So is an unlisted colleague's note, if she has rewritten its opening words.
- A file that she may have changed is treated as changed. After a save that was cut short, that's each one that it was to change. In a folder from a version that didn't record each file by name, it can be all of them, if a choice was made or a save begun after the last complete save.
- Quitting offers to save if the report or the notes would differ from the last save's, as when a copy has been added, changed or left out since, or if the last save failed.
- Choices about a copy that's left out of a run are kept for when it's back. If two accepted proposals then clash, the one from the later run wins, even if g accepted it.
- If choices that were kept before repeats clashed, or before proposals that run words together did, have two such proposals accepted, the one that's earlier in the queue stays accepted and the other is ruled out.
- The program won't start if two copies have the same reviewer's name, or if its folder holds an input, is in use by another run, or has choices that are damaged or for another original. It then exits with 1. A wrong command line gives 2, and Ctrl-C gives 130.
