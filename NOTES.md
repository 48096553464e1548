# Notes

## Open questions about the spec
None.

## Rules that must always hold
1. If I reject everything, my own wordings included, I get my original back, byte for byte.
2. Two proposals are never both in my report if they change the same words differently, would double words or marks that two colleagues put at one spot, or would run two words into one. Those clashes are defined below.
3. The same choices give me the same report, in whatever order I made them.
4. No colleague's edit is lost: if I accept all of one colleague's proposals and no others, I get that colleague's copy.
5. I see an identical proposal once, with all its names, and I see ones that clash together.
6. Taking two proposals that share only spacing loses no word that neither cuts, and leaves no doubled spacing.
7. A note tells a colleague that a suggestion was used only if all of it is in the report, and leaves none of theirs out. A cut counts as used even if its words were added elsewhere.
8. I never lose work. My original and the copies are never written to, saving never destroys an edit that I made by hand, and my choices and the wordings that I've kept outlast the program.
9. What I keep in the box is exactly what my report then has there, and nothing outside that passage changes. Keeping is never refused, and my wording obeys every rule that proposals do.
10. g never changes a choice that I've made about a proposal in the queue, and never accepts half of a move or a proposal that only one listed copy has. One u undoes all that it did.
11. No key with Alt closes the box or makes a choice.

## Other rules that a user would notice
These add to SPEC.md and README.md. "She" is the author.

### Starting and ending
- The program won't start if a file isn't UTF-8 text, if two copies have the same reviewer's name, or if its folder holds an input, is in use by another run, or has choices that are damaged or for another original. It then exits with 1. A wrong command line gives 2, and Ctrl-C gives 130.
- Quitting offers to save if the report or the notes would differ from the last save's, as when a copy has been added, changed or left out since, or if the last save failed.

### Finding the proposals
- A punctuation mark is a word of its own, but "don't", "well-known", "1,250.75" and "ann@example.com" are each one word. That isn't so with a non-breaking hyphen, or a full-width or Arabic decimal mark. Chinese, Japanese, Thai and similar scripts are compared a character at a time.
- Neighboring words that one colleague changed are one proposal. So is a rewrite that shares only a word or two with the old sentence.
- Re-wrapping a paragraph is a change, so a copy that an editor has re-wrapped gives many proposals about spacing.
- Proposals are identical only if they match byte for byte. So one correction is two alternatives if its accent is encoded differently, or if one copy also wraps the line there.
- A copy's line endings and byte-order mark are made to match the original's, and aren't proposals. That goes for rule 4 too. If the original mixes line endings, each copy keeps its own, and those that differ are proposals.

### Overlaps and shared spacing
- An insertion inside words that another proposal changes clashes with it.
- A cut removes words or marks with the spacing on one side of them, and puts nothing in their place. A paragraph break counts as spacing. Two cuts that have only spacing in common don't clash for that. Nor do a cut and an addition of words between the cut's words and its spacing, if the addition has spacing of its own on the side toward those words. Such a pair can still clash by another rule, and all other overlaps clash, as cuts of neighboring items in an indented list can. A cut and an addition that only touch keep the spacing that each has, even if the report then has no last line ending.
- With such a pair accepted, the cut words go, and so does spacing that both cuts take, unless it lies between two additions. The added words stay. Where spacings then come together, as all the accepted proposals leave them, one is kept: the one at the document's start or end; else a paragraph break; else none, if one side has none; else a line break. In a tie it's the earlier, so cutting all the text leaves no line ending.

### Repeats and words that run together
- Two proposals meet if the original has nothing between them, or only spacing that isn't a paragraph break. They then clash if the earlier one's new wording ends with the same one or more words or marks that the later one's begins with. Whole words and marks are compared exactly, and spacing in the new wording is ignored, even a paragraph break. Meeting isn't a clash in itself, so a spelling and a comma after it can both be used.
- Two that don't meet clash if they're one addition made on either side of what lies between them. That is, the earlier one's new wording ends with what's between and then the added words, and the later one's begins with the added words and then what's between. One of the two may have just the added words, if there are some and neither wording is shorter than what's between. They don't clash if one colleague made both.
- Two also clash if they're one cut of something that the original has twice in a row. That is, their old wordings share words in either of those two ways, with paragraph breaks counted as words. A break that both take counts as the end of each. They don't clash if one colleague made both, or if both replace the same wording and neither just cuts it, as in "teh teh".
- Two clash if making just those two would run together words that stay separate when either is made alone, as in "10percent" or "2020,15". They don't clash in this way if one colleague made both, or over words that one of them runs together by itself.

### Choosing
- Alternatives that don't clash with each other can both be accepted, such as two fixes inside a sentence that a third colleague cut. A proposal that lies between two that clash is listed among their alternatives.
- Accepting a proposal, by any key, rules out its rivals that aren't rejected, and a then refuses them. Each is to decide or postponed again, as it was, if the accepted one is given up.
- Postponed proposals come back when no undecided ones are left. Undo goes back to the start of this run.

### Accepting what colleagues agree on
- She isn't a colleague, so a proposal that's hers and one colleague's isn't agreed.
- A move's words have to be in the same order. Capitals count, and so do marks inside a word, but the cut may leave a mark, and the addition may replace one. g leaves each half whatever she chose for the other.
- Agreed proposals that clash are counted as split, however many colleagues made each, and even if one is half of a move. Any other agreed half is counted as skipped, which the message gives last. If there are some of either, and g accepts none, the message begins "Accepted nothing."
- If g accepts or rules out the selected proposal, the selection moves on.

### Typing
- The box leaves out a byte-order mark and the document's last line ending.
- A key that comes within about 50 ms of Escape counts as that key with Alt, even if it's a second Escape. Alt-Backspace and Ctrl-W delete back to a space.
- Enter and pasted line breaks are of the original's kind. If it mixes them, they're of the kind that it has more of.
- Her text is compared word by word, and her proposals are against the original, so there's none where she only put the original's words back. With nothing changed, keeping after e is just A, and after E it makes no choice.
- An accepted proposal is also given up if it and her change wouldn't give just the spacing that she typed, or if her typing makes it cancel out with others. One that's given up is ruled out if it clashes with hers, and otherwise rejected. If it was her own, it's replaced.
- Putting back what a proposal removed, right beside it, is typing over it. For a cut, that's when all of its words are back, or she added words and more than half of those or of the cut's are the same. For any other proposal, it's when she added only words that it removed. Marks alone count if they began or ended what was removed, and so does spacing where a proposal closed it up.
- Her proposals clash and are grouped as one more colleague's would be, except that two of hers clash if together they'd run words together.

### The notes and saving
- She gets no note. A note names no other colleague, and quotes none of their suggestions. It quotes her wording only if that colleague proposed the same.
- A suggestion that an accepted proposal of hers rules out is listed as reworded, even if another suggestion rules it out too, and doesn't count as used.
- If she saves while proposals are open, their words stay as in the original, and the notes say that they aren't decided yet.
- Saving replaces the earlier report and notes, and removes the note of a colleague whose copy is no longer listed, unless she has rewritten its opening words. Every other file in the folder is left alone.
- A file that she has changed since it was last saved is renamed whatever it now says, unless it's just what is about to be written. After a save that was cut short, each file that it was to change counts as changed.

### Later runs
- Choices about a copy that's left out of a run are kept for when it's back. If two accepted proposals then clash, the one from the later run wins, even if g accepted it.
- Her proposals come back whichever copies are listed, with the latest choice about each.
- In a copy that has a wording which she typed away, it's rejected, or ruled out if it clashes with a wording of hers that's accepted. If she then gives that one up, it's open again, for a or g to accept.

### Folders from older versions
- If choices that were kept before repeats clashed, or before proposals that run words together did, have two such proposals accepted, the one that's earlier in the queue stays accepted and the other is ruled out.
- If the version didn't record each file by name, and a choice was made or a save begun after its last complete save, all of its files can count as changed.
