# Notes

## Open questions about the spec
- **What kind of file is a report?** The spec doesn't say. It's taken to be UTF-8 text, such as .txt or .md. Anything else, such as .docx, is refused.
- **Is re-wrapping a paragraph a change?** It's taken to be one, since a line break can matter and no edit should be dropped unseen. A copy that an editor has re-wrapped gives many proposals about spacing.
- **May she save while proposals are postponed?** She may. Their words stay as in the original, and the notes say that they aren't decided yet.

## Rules that must always hold
1. If I reject everything, I get my original back, byte for byte.
2. Two proposals that change the same words differently are never both in my report.
3. The same choices give me the same report, in whatever order I made them.
4. No colleague's edit is lost: if I accept all of one colleague's proposals and no others, I get that colleague's copy.
5. I see an identical proposal once, with all its names, and I see overlapping ones together.
6. A note tells a colleague that a suggestion was used only if it's in the report, and leaves none of theirs out.
7. I never lose work: my original and the copies are never written to, and my choices outlast the program.
