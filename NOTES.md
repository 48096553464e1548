# Notes

## Open questions about the spec
- **What kind of file is a report?** The spec doesn't say. It's taken to be UTF-8 text, such as .txt or .md. Anything else, such as .docx, is refused.
- **Is re-wrapping a paragraph a change?** It's taken to be one, since a line break can matter and no edit should be dropped unseen. A copy that an editor has re-wrapped gives many proposals about spacing.
- **May she save while proposals are postponed?** She may. Their words stay as in the original, and the notes say that they aren't decided yet.

## Rules that must always hold
1. If I reject everything, I get my original back, byte for byte.
2. Two proposals that change the same words differently are never both in my report.
3. The same choices give me the same report, in whatever order I made them.
4. No colleague's edit is lost: if I accept all of one colleague's proposals and no others, I get that colleague's copy.
5. I see an identical proposal once, with all its names, and I see overlapping ones together.
6. A note tells a colleague that a suggestion was used only if it's in the report, and leaves none of theirs out.
7. I never lose work: my original and the copies are never written to, and my choices outlast the program.

## Other rules that a user would notice
- A punctuation mark is a word of its own, but "don't", "well-known", "1,250.75" and "ann@example.com" are each one word. Chinese, Japanese, Thai and similar scripts are compared a character at a time.
- Neighboring words that one colleague changed are one proposal. So is a rewrite that shares only a word or two with the old sentence.
- Text that was moved is two proposals: a cut and an addition.
- A copy's line endings and byte-order mark are made to match the original's, and aren't proposals. That goes for rule 4 too. If the original mixes line endings, each copy keeps its own.
- Two different insertions at one place clash, and so does an insertion inside words that another proposal changes. Proposals that only touch don't clash, so a spelling and a comma after it can both be used.
- Alternatives that don't clash with each other can both be accepted, such as two fixes inside a sentence that a third colleague cut.
- Pressing a on a proposal that clashes with an accepted one is refused. It shows as "ruled out", and is open again if the other is given up.
- Postponed proposals come back when no undecided ones are left. Undo goes back to the start of this run.
- A note names no other colleague, and quotes none of their suggestions.
- Saving replaces the earlier report and notes, and removes the note of a colleague whose copy is no longer listed. A file that she has edited since is renamed, as in edited-1-final-report.txt, and never replaced.
- Choices about a copy that's left out of a run are kept for when it's back. If two accepted proposals then clash, the one from the later run wins.
- The program won't start if two copies have the same reviewer's name, or if its folder holds an input, is in use by another run, or has choices that are damaged or for another original. It then exits with 1. A wrong command line gives 2, and Ctrl-C gives 130.
