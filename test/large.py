#!/usr/bin/env python3
# Settles a book of 200,000 words with five edited copies, in the built program on a terminal.
import collections, fcntl, os, pty, random, select, struct, termios, time

WORDS = int(os.environ.get("WORDS", 200_000))
NAMES = ["ann", "bob", "chen", "dalia", "eve"]
rng = random.Random(1)


def write(path, words, ends):
    with open(path, "w") as file:
        file.write("".join(word + end for word, end in zip(words, ends)))


def read(path):
    with open(path) as file:
        return file.read()


class Run:
    def __init__(self, *arguments):
        self.pid, self.terminal = pty.fork()
        if self.pid == 0:
            fcntl.ioctl(0, termios.TIOCSWINSZ, struct.pack("HHHH", 24, 100, 0, 0))
            os.execv(os.environ["PROGRAM"], ["settle", *arguments])

    def press(self, keys, expected):
        started, output = time.time(), b""
        unsent = keys.encode()
        while unsent or expected.encode() not in output:
            # It's read meanwhile, or a long paste could fill the terminal's buffers both ways.
            ready = select.select([self.terminal], [self.terminal] if unsent else [], [], 60)
            assert any(ready), (expected, output[-2000:])
            if ready[0]:
                output += os.read(self.terminal, 1 << 16)
            else:
                unsent = unsent[os.write(self.terminal, unsent[:1024]) :]
        print(f"{time.time() - started:.2f}s until {expected!r}")

    def quit(self):
        os.write(self.terminal, b"q")
        try:
            while os.read(self.terminal, 1 << 16):
                pass
        except OSError:  # Linux reports the end of a terminal's output as an error.
            pass
        assert os.waitpid(self.pid, 0)[1] == 0


# A few words are common and most are rare, as in prose.
vocabulary = [f"w{rank}" for rank in range(1, 20_000)]
words = rng.choices(vocabulary, [1 / rank for rank in range(1, 20_000)], k=WORDS)
ends = rng.choices([" ", ", ", ". ", ".\n\n"], [85, 7, 7, 1], k=WORDS)
write("book.txt", words, ends)

# Every 50th word gets one of two corrections from each of two colleagues.
edits = {name: {} for name in NAMES}
for place in range(10, WORDS, 50):
    for name in rng.sample(NAMES, 2):
        edits[name][place] = rng.choice(["red", "blue"])
for name in NAMES:
    write(f"{name}.txt", [edits[name].get(place, word) for place, word in enumerate(words)], ends)
proposals = sorted({edit for name in NAMES for edit in edits[name].items()})
copies = [f"{name}.txt" for name in NAMES]

run = Run("book.txt", *copies)
run.press("", f"Proposal 1 of {len(proposals)},")
run.press("s", "Saved")
assert read("settled/final-book.txt") == read("book.txt")

# Each key accepts the first alternative at the next place.
run.press("a" * 100 + "?", "undo the last choice")
run.press("?s", "Saved")
run.quit()
chosen = {place: word for place, word in reversed(proposals) if place < 100 * 50}
write("expected.txt", [chosen.get(place, word) for place, word in enumerate(words)], ends)
assert read("settled/final-book.txt") == read("expected.txt")
for name in NAMES:
    used = sum(chosen.get(place) == word for place, word in edits[name].items())
    assert f"made {len(edits[name]):,} suggestions, and I used {used:,}." in read(
        f"settled/note-for-{name}.txt"
    )

# She types before the first proposal, which stays accepted, and it's there in the next run.
run = Run("book.txt", *copies)
run.press("", "accepted")
run.press("\x1b[HE", "My wording")
run.press("truly \x13", "Proposal")
run.press("s", "Saved")
run.quit()
chosen[10] = f"truly {chosen[10]}"
write("expected.txt", [chosen.get(place, word) for place, word in enumerate(words)], ends)
run = Run("book.txt", *copies)
run.press("s", "Saved")
run.quit()
assert read("settled/final-book.txt") == read("expected.txt")

# g accepts the correction at each place where both colleagues made the same one.
made = collections.Counter(edit for name in NAMES for edit in edits[name].items())
agreed = dict(edit for edit, count in made.items() if count > 1)
run = Run("book.txt", *copies, "--out", "agreed")
run.press("", "Proposal")
run.press("g", f"Accepted {len(agreed):,} proposals")
run.press("s", "final-book.txt")  # Only the cells that change are drawn, which splits "Saved" here.
run.quit()
write("expected.txt", [agreed.get(place, word) for place, word in enumerate(words)], ends)
assert read("agreed/final-book.txt") == read("expected.txt")

# An empty copy deletes the whole book, and so clashes with every other proposal.
write("nobody.txt", [], [])
run = Run("book.txt", *copies, "nobody.txt", "--out", "emptied")
run.press("", f"{len(proposals) + 1} alternatives")
run.press("as", "Saved")
run.quit()
assert read("emptied/final-book.txt").strip() == ""

# She pastes a colleague's whole book in place of that cut. Then she types in a box that holds it all.
run = Run("book.txt", *copies, "nobody.txt", "--out", "emptied")
run.press("", "accepted")
run.press("E", "My wording")
run.press(f"\x1b[200~{read('ann.txt').strip()}\x1b[201~\x13", "Proposal")
run.press("s", "Saved")
assert read("emptied/final-book.txt").strip() == read("ann.txt").strip()
used = f"{len(edits['ann']):,}"
assert f"made {used} suggestions, and I used {used}." in read("emptied/note-for-ann.txt")
run.press("\x1b[HE", "My wording")
run.press("Preface to the second edition. \x13", "Proposal")
run.press("s", "Saved")

# Keys stay quick after a paste of one huge line, which she then cancels.
run.press(f"E\x1b[200~{' '.join(words)}\x1b[201~好", "好")
run.press("x" * 50 + "\x1b[A" * 20 + "们", "们")
run.press("\x1b", "Proposal")
run.quit()
assert read("emptied/final-book.txt").strip() == "Preface to the second edition. " + read("ann.txt").strip()

# Two colleagues add one word all through the book, and one of them also corrects the next word.
spots = range(10, WORDS, 50)
added, corrected = list(words), list(words)
for place in spots:
    added[place], corrected[place] = f"new {words[place]}", "new red"
write("fay.txt", added, ends)
write("gil.txt", corrected, ends)
run = Run("book.txt", "fay.txt", "gil.txt", "--out", "repeated")
run.press("", "2 alternatives")
run.press("a" * 100 + "?", "undo the last choice")
run.press("?s", "Saved")
run.quit()
write("expected.txt", added[: spots[100]] + words[spots[100] :], ends)
assert read("repeated/final-book.txt") == read("expected.txt")

# In each line, two cuts share a space, and two other proposals would run words together.
def lines(template):
    return "".join(template.replace("#", str(line)) for line in range(WORDS // 8))


for name, template in [
    ("draft", "A# b#. C# d#. E# rose # % a year.\n\n"),
    ("hal", "C# d#. E# rose #% a year.\n\n"),
    ("ida", "A# b#. E# rose # percent a year.\n\n"),
]:
    write(f"{name}.txt", [lines(template)], [""])
run = Run("draft.txt", "hal.txt", "ida.txt", "--out", "shared")
run.press("", f"Proposal 1 of {WORDS // 2},")
run.press("a" * 99 + "?", "undo the last choice")
run.press("?s", "Saved")
run.quit()
settled = "".join(f"E{line} rose {line}% a year.\n\n" for line in range(33))
assert read("shared/final-draft.txt") == settled + "A33" + read("draft.txt").split("A33", 1)[1]

run = Run("draft.txt", "hal.txt", "ida.txt", "--out", "shared")
run.press("", "accepted")
run.press("\x1b[HE", "My wording")
run.press("So \x13", "Proposal")
run.press("s", "Saved")
run.quit()
assert read("shared/final-draft.txt").startswith("So " + settled)

# Two colleagues make the same four corrections in each line, and one g accepts them all.
for name in ["jo", "kim"]:
    write(f"{name}.txt", [lines("A# x#. C# y#. E# fell # % a month.\n\n")], [""])
run = Run("draft.txt", "jo.txt", "kim.txt", "--out", "unanimous")
run.press("", "Proposal")
run.press("g", f"Accepted {WORDS // 2:,} proposals")
run.press("u", "to decide")
run.press("gs", "final-draft.txt")
run.quit()
run = Run("draft.txt", "jo.txt", "kim.txt", "--out", "unanimous")
run.press("", f"{WORDS // 2} accepted")
run.quit()
assert read("unanimous/final-draft.txt") == read("jo.txt")
