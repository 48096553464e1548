# Reviews

## 2027-01-06, at 338c19d
I found two bugs. Both need the copies to change between runs. I found none in a review whose copies stay the same.

### Bugs
In both, report.txt is "We had a big rise in loans.", ann.txt is "We had a large rise in loans.", and bob.txt is "We had a big rise in visits." Each ends with a line ending.

**1. A wording that she typed away comes back into the report, with no warning.**
1. Run with ann.txt and bob.txt. Press E, replace "big" with "large", press Ctrl-S, and quit. It's now one proposal, hers and ann's.
2. Run with only bob.txt. Press Home and E, replace "large" with "big", press Ctrl-S, and save. The report is the original.
3. Run with both copies again, and save.

- Right: "We had a big rise in loans." NOTES.md says that an accepted proposal stays accepted "unless she typed over it", and that her proposals have "the latest choice about each", whichever copies are listed. Her latest choice was to take "large" out.
- Seen: "big → large" is accepted again. The report is "We had a large rise in loans.", and ann's note says "I used 1". It's the same if, in step 2, she retypes it as "huge" and then rejects that.

**2. `u` can't bring back her wording if typing it away empties the queue.**
1. Run with ann.txt. Press E, type "really ", press Ctrl-S, and quit.
2. Replace ann.txt with an unchanged copy of the original, or list such a copy instead, and run again. Hers is the only proposal.
3. Press E, delete "really ", press Ctrl-S, and then `u`.

- Right: "really" is back and accepted. README.md says that `u` undoes all that keeping a wording did.
- Seen: the screen says "Nothing to settle", and `u` does nothing and says nothing. The wording is gone from choices.json too.

### For the owner to decide
Each of these follows the rules as they're written, and could still hurt. I saw each one.
- **`g` can take half of a move.** Ann and Bob move one paragraph to different places. `g` accepts the cut, which they share, and neither addition. A save then has no such paragraph, and says only that proposals are still open. Likewise, for "rained .We", Ann's "rained. We" and Bob's "rained. They" make `g` give "rained.We". Should `g` leave these?
- **One colleague's copy, listed twice, counts as two colleagues.** With ann.txt and a second download, "ann (1).txt", or a link to it, `g` accepts all of Ann's proposals. Rule 13 rests on the file names alone. Should identical copies bring a warning?
- **`g` can displace a choice about a copy that's left out.** Accept Ann's "large". In a run without her copy, `g` accepts Bob and Chen's "huge". With all three listed, "large" is ruled out, since the later run wins, and no message says so. Is that within rule 13?
- **Ctrl-C in the box ends the program at once,** and loses what was typed there. Someone may press it to copy.
- **The limits in README.md are real.** Accepting both proposals gave "a the library", "big red big dog", and a last line that ends in a space. "We went to to town" lost its "to" altogether: Ann's "out to town" and Bob's "to the town" gave "We went out the town."
- **A number that's grouped with spaces is several words.** For "1 200 000", Ann's "2 200 000" and Bob's "1 200 500" don't clash, and give "2 200 500", which nobody wrote.
- **If the original mixes line endings,** a copy that evens them out gives proposals that read "¶ → ¶", on the screen and in the note.

### What I tried
All of it was in the built program, on a terminal.
- `g`: twice, undone, under each dialog, with split colleagues, and with an empty original.
- 1,200 generated sessions of choices, `g`, typing, undoing, and kills with the copies then listed in another order. The texts had repeated words, Chinese, Thai, emoji, CRLF and byte-order marks. The report was always just what was typed, undoing and resuming gave the same report, and rejecting everything gave the original.
- Control characters in the files and in a paste, odd file names, and terminals down to one cell.
- Links from the folder to the inputs, an edited report, a folder removed during a run, a choices.json cut short, and a changed original. No input was written to.
- Books of 200,000 words, with copies that were re-wrapped, in capitals, halved, doubled, empty or unrelated. Starting, `g`, saving and keeping a wording each took under a second.
- Two contrived books were slower. With 25,000 accepted pairs of cuts that share a space, E took 7 s and Ctrl-S 24 s. With 25,000 accepted fixes in one paragraph, pasting 11,000 bytes of the original back took 6 s.
