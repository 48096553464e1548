#!/usr/bin/env python3
# Runs the built program on a terminal, on two books of about 200,000 words: one of prose, and one of
# numbered lines with 100,000 proposals. Each check has a folder of its own to save in.
import collections, fcntl, os, pty, random, select, struct, termios, time

WORDS = int(os.environ.get("WORDS", 200_000))
NAMES = ["ann", "bob", "chen", "dalia", "eve"]


def write(path, text):
    with open(path, "w") as file:
        file.write(text)


def read(path):
    with open(path) as file:
        return file.read()


class Run:
    def __init__(self, *arguments):
        self.pid, self.terminal = pty.fork()
        if self.pid == 0:
            fcntl.ioctl(0, termios.TIOCSWINSZ, struct.pack("HHHH", 24, 100, 0, 0))
            os.execv(os.environ["PROGRAM"], ["settle", *arguments])

    def press(self, keys, expected):
        started, output = time.time(), b""
        unsent = keys.encode()
        while unsent or expected.encode() not in output:
            # It's read meanwhile, or a long paste could fill the terminal's buffers both ways.
            ready = select.select([self.terminal], [self.terminal] if unsent else [], [], 60)
            assert any(ready), (expected, output[-2000:])
            if ready[0]:
                output += os.read(self.terminal, 1 << 16)
            else:
                unsent = unsent[os.write(self.terminal, unsent[:1024]) :]
        print(f"{time.time() - started:.2f}s until {expected!r}")

    def quit(self):
        os.write(self.terminal, b"q")
        try:
            while os.read(self.terminal, 1 << 16):
                pass
        except OSError:  # Linux reports the end of a terminal's output as an error.
            pass
        assert os.waitpid(self.pid, 0)[1] == 0


class Prose:
    """Writes book.txt, and five colleagues' copies of it."""

    def __init__(self):
        # A few words are common and most are rare, as in prose.
        rng = random.Random(1)
        vocabulary = [f"w{rank}" for rank in range(1, 20_000)]
        self.words = rng.choices(vocabulary, [1 / rank for rank in range(1, 20_000)], k=WORDS)
        self.ends = rng.choices([" ", ", ", ". ", ".\n\n"], [85, 7, 7, 1], k=WORDS)
        write("book.txt", self.text({}))

        # Every 50th word gets one of two corrections from each of two colleagues.
        self.places = range(10, WORDS, 50)
        self.edits = {name: {} for name in NAMES}
        for place in self.places:
            for name in rng.sample(NAMES, 2):
                self.edits[name][place] = rng.choice(["red", "blue"])
        for name in NAMES:
            write(f"{name}.txt", self.text(self.edits[name]))
        self.made = collections.Counter(edit for name in NAMES for edit in self.edits[name].items())
        self.proposals = sorted(self.made)

    def text(self, edits):
        """The book, with these words in place of its own."""
        pairs = enumerate(zip(self.words, self.ends))
        return "".join(edits.get(place, word) + end for place, (word, end) in pairs)

    def open(self, folder, *more_copies):
        return Run("book.txt", *[f"{name}.txt" for name in NAMES], *more_copies, "--out", folder)


def check_choosing_and_typing(book):
    run = book.open("settled")
    run.press("", f"Proposal 1 of {len(book.proposals)},")
    run.press("s", "Saved")
    assert read("settled/final-book.txt") == read("book.txt")

    # Each key accepts the first alternative at the next place.
    run.press("a" * 100 + "?", "undo the last choice")
    run.press("?s", "Saved")
    run.quit()
    chosen = {place: word for place, word in reversed(book.proposals) if place < 100 * 50}
    assert read("settled/final-book.txt") == book.text(chosen)
    for name, edits in book.edits.items():
        used = sum(chosen.get(place) == word for place, word in edits.items())
        note = read(f"settled/note-for-{name}.txt")
        assert f"made {len(edits):,} suggestions, and I used {used:,}." in note

    # She types before the first proposal, which stays accepted, and it's there in the next run.
    run = book.open("settled")
    run.press("", "accepted")
    run.press("\x1b[HE", "My wording")
    run.press("truly \x13", "Proposal")
    run.press("s", "Saved")
    run.quit()
    chosen[10] = f"truly {chosen[10]}"
    run = book.open("settled")
    run.press("s", "Saved")
    run.quit()
    assert read("settled/final-book.txt") == book.text(chosen)


def check_accepting_agreed(book):
    # g accepts the correction at each place where both colleagues made the same one.
    agreed = dict(edit for edit, count in book.made.items() if count > 1)
    run = book.open("agreed")
    run.press("", "Proposal")
    run.press("g", f"Accepted {len(agreed):,} proposals")
    run.press("s", "final-book.txt")  # Only the cells that change are drawn, which splits "Saved".
    run.quit()
    assert read("agreed/final-book.txt") == book.text(agreed)


def check_cutting_and_pasting_it_all(book):
    # An empty copy deletes the whole book, and so clashes with every other proposal.
    write("nobody.txt", "")
    run = book.open("emptied", "nobody.txt")
    run.press("", f"{len(book.proposals) + 1} alternatives")
    run.press("as", "Saved")
    run.quit()
    assert read("emptied/final-book.txt").strip() == ""

    # She pastes a colleague's whole book in place of that cut, and then types in a box that holds it.
    pasted, preface = read("ann.txt").strip(), "Preface to the second edition. "
    run = book.open("emptied", "nobody.txt")
    run.press("", "accepted")
    run.press("E", "My wording")
    run.press(f"\x1b[200~{pasted}\x1b[201~\x13", "Proposal")
    run.press("s", "Saved")
    assert read("emptied/final-book.txt").strip() == pasted
    used = f"{len(book.edits['ann']):,}"
    assert f"made {used} suggestions, and I used {used}." in read("emptied/note-for-ann.txt")
    run.press("\x1b[HE", "My wording")
    run.press(f"{preface}\x13", "Proposal")
    run.press("s", "Saved")

    # Keys stay quick after a paste of one huge line, which she then cancels.
    run.press(f"E\x1b[200~{' '.join(book.words)}\x1b[201~好", "好")
    run.press("x" * 50 + "\x1b[A" * 20 + "们", "们")
    run.press("\x1b", "Proposal")
    run.quit()
    assert read("emptied/final-book.txt").strip() == preface + pasted


def check_repeats(book):
    # Two colleagues add one word all through the book, and one of them also corrects the next word.
    added = {place: f"new {book.words[place]}" for place in book.places}
    write("fay.txt", book.text(added))
    write("gil.txt", book.text({place: "new red" for place in book.places}))
    run = Run("book.txt", "fay.txt", "gil.txt", "--out", "repeated")
    run.press("", "2 alternatives")
    run.press("a" * 100 + "?", "undo the last choice")
    run.press("?s", "Saved")
    run.quit()
    accepted = {place: added[place] for place in book.places[:100]}
    assert read("repeated/final-book.txt") == book.text(accepted)


DRAFT_LINE = "A# b#. C# d#. E# rose # % a year.\n\n"


def write_lines(path, template):
    """Writes a book that has this line over and over, with the line's number for each #."""
    write(path, "".join(template.replace("#", str(line)) for line in range(WORDS // 8)))


def check_shared_spacing_and_joins():
    # In each line, two cuts share a space, and two other proposals would run words together.
    write_lines("draft.txt", DRAFT_LINE)
    write_lines("hal.txt", "C# d#. E# rose #% a year.\n\n")
    write_lines("ida.txt", "A# b#. E# rose # percent a year.\n\n")
    arguments = ["draft.txt", "hal.txt", "ida.txt", "--out", "shared"]
    run = Run(*arguments)
    run.press("", f"Proposal 1 of {WORDS // 2},")
    run.press("a" * 99 + "?", "undo the last choice")
    run.press("?s", "Saved")
    run.quit()
    settled = "".join(f"E{line} rose {line}% a year.\n\n" for line in range(33))
    assert read("shared/final-draft.txt") == settled + "A33" + read("draft.txt").split("A33", 1)[1]

    run = Run(*arguments)
    run.press("", "accepted")
    run.press("\x1b[HE", "My wording")
    run.press("So \x13", "Proposal")
    run.press("s", "Saved")
    run.quit()
    assert read("shared/final-draft.txt").startswith("So " + settled)


def check_accepting_every_proposal():
    # Two colleagues make the same four corrections in each line, and one g accepts them all.
    write_lines("draft.txt", DRAFT_LINE)
    for path in ["jo.txt", "kim.txt"]:
        write_lines(path, "A# x#. C# y#. E# fell # % a month.\n\n")
    arguments = ["draft.txt", "jo.txt", "kim.txt", "--out", "unanimous"]
    run = Run(*arguments)
    run.press("", "Proposal")
    run.press("g", f"Accepted {WORDS // 2:,} proposals")
    run.press("u", "to decide")
    run.press("gs", "final-draft.txt")
    run.quit()
    run = Run(*arguments)
    run.press("", f"{WORDS // 2} accepted")
    run.quit()
    assert read("unanimous/final-draft.txt") == read("jo.txt")


def main():
    book = Prose()
    check_choosing_and_typing(book)
    check_accepting_agreed(book)
    check_cutting_and_pasting_it_all(book)
    check_repeats(book)
    check_shared_spacing_and_joins()
    check_accepting_every_proposal()


main()
