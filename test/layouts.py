#!/usr/bin/env python3
"""Checks that statements are kept word for word, however the script is laid out.

A random script is written out again with statements and strings of several lines, semicolons,
one-line blocks, odd indents, comments and other encodings. The same statements have to be kept as
for the plain one, so every character of the shortened script is known.

    layouts.py [FIRST_SEED COUNT]
"""
import ast
import io
import random
import re
import sys
import tokenize

sys.dont_write_bytecode = True
from harness import check_values, in_parallel, seeds, shorten, showing, wherefrom
from random_scripts import Topic, random_figures, random_script

# Text that could be taken for a comment, a header's colon, or the end of a statement or of a line.
AWKWARD = Topic(
    expressions={
        "S": [r"'año\n\tb  \n'", r"'a; b  # line 1\nelse:'", r"'\n\n        (\x0c\x1c\x85'", r"f'{a}:\n  {b:3}'"],
        "I": ["len($S) % 7", "sum($S.encode()) % 7"],
        "C": ["$S < $S", "{$I: 1}.get(1)", "(lambda v=lambda: 1: v())()"],
    },
    statements=["@I = sum($S.encode()) % 7", "$L.append(len($S))", "$S", "@I = len('ñandú') + $I"],
    headers=["if lambda: 0:", "if $S[1:]:", "if @I := $I:", "for @I in $I, $I,:", "for fn in abs, lambda v: v + 1:"],
)
INDENTS = ["\t", " ", "  ", "    ", " " * 7]
COMMENTS = ["t/h", "año: 'húmedo", "else:", "a; b = (", "ends with \\", '"""', "one # two"]
ENCODINGS = [("", "utf-8"), ("", "utf-8-sig"), ("# coding: latin-1\n", "latin-1")]


class Layout:
    """A script written out at random, with the text and the lines that each statement got."""

    def __init__(self, rng, lines, figure_at):
        self.rng = rng
        self.source, self.encoding = rng.choice(ENCODINGS)
        self.texts, self.spans, self.comments = [], [], {}
        levels = [(len(line) - len(line.lstrip())) // 4 for line in lines] + [0]
        is_simple = [not re.match(r" *@|.*:$", line) for line in lines] + [False]
        indents, joined_until = [""], -1
        for at, line in enumerate(lines):
            level = levels[at]
            indents = (indents + [indents[-1] + rng.choice(INDENTS)])[:level + 1]
            if at > joined_until:
                self.start_line(indents[level])
            self.add_statement(line.strip())

            # The figure's statement has to be the last on its line.
            if line.endswith(":"):
                end = next(each for each in range(at + 1, len(levels)) if levels[each] <= level)
                if all(is_simple[at + 1:end]) and figure_at not in range(at, end - 1) and rng.random() < 0.4:
                    joined_until = end - 1
            elif is_simple[at] and is_simple[at + 1] and levels[at + 1] == level and at != figure_at:
                joined_until = max(joined_until, at + (rng.random() < 0.3))
            if at < joined_until:
                self.source += rng.choice([";", "; ", " ;\t"] if is_simple[at] else ["", " ", "\\\n"])
            else:
                self.source += rng.choice(["", "", " ", ";" if is_simple[at] else ""])
                self.end_line()

    def line(self):
        return self.source.count("\n") + 1

    def start_line(self, indent):
        while self.rng.random() < 0.15:
            self.source += self.rng.choice(INDENTS + ["", "\f"])
            self.end_line()
        self.source += indent

    def end_line(self):
        if self.rng.random() < 0.3:
            self.comments[self.line()] = self.rng.choice(COMMENTS)
            self.source += self.rng.choice(["#", "  # "]) + self.comments[self.line()]
        self.source += "\n"

    def add_statement(self, text):
        start, first_line, depth, column = len(self.source), self.line(), 0, 0
        for token in tokenize.generate_tokens(io.StringIO(text).readline):
            if not token.string:
                break
            self.source += text[column:token.start[1]]
            if column > 0 and self.rng.random() < 0.05:
                self.break_line(depth)
            self.source += self.respelled(token.string) if token.type == tokenize.STRING else token.string
            depth += (token.string in ("(", "[", "{")) - (token.string in (")", "]", "}"))
            column = token.end[1]
        self.texts.append(self.source[start:])
        self.spans.append((first_line, self.line()))

    def break_line(self, depth):
        if depth > 0:
            self.end_line()
        else:
            self.source += "\\\n"
        self.source += self.rng.choice(INDENTS + [""])

    def respelled(self, literal):
        quote = literal[-1]
        unescaped = literal.encode("latin-1").decode("unicode_escape")
        return self.rng.choice([literal, unescaped.replace(quote, quote * 3), literal[:-1] + "\\\n" + quote])

    def encoded(self):
        ended = self.rng.choice([self.source, self.source.removesuffix("\n")])
        return ended.replace("\n", self.rng.choice(["\n", "\r\n", "\r"])).encode(self.encoding)

    def reworded(self, plain_body):
        """What a shortened form of the plain script becomes in this layout."""
        body = []
        for line in reversed(plain_body):
            if found := re.fullmatch(r"( *)(.*)  # line (\d+)( <- \w+|)", line):
                indent, text, at, mark = found[1], found[2], int(found[3]) - 1, found[4]
                first, last = self.spans[at]
                comment = f": {self.comments[last]}" if last in self.comments else ""
                text, comment = ("pass", "") if text == "pass" else (self.texts[at], comment)
                line = f"{indent}{text}  # line {first}{mark}{comment}"
            elif line.lstrip().startswith("@"):
                at -= 1
                line = indent + self.texts[at]
            body.append(line)
        return "\n".join(reversed(body))


def body_of(short):
    return short[short.index("") + 1:]


def meaning(source):
    return ast.dump(ast.parse(source))


def check(seed):
    """Returns the shortened scripts."""
    rng = random.Random(f"layout {seed}")
    lines = random_script(rng, AWKWARD)
    bodies = []
    for at, name, original in list(random_figures(rng, lines))[1:3]:
        layout = Layout(rng, lines, at)
        with showing(f"seed {seed}", layout.source):
            assert meaning(layout.source) == meaning("\n".join(lines)), "the test's layout changed the script"
            plain = shorten(lines, at, name)
            check_values(original, plain, name)
            figure = f"{name}:{rng.randint(*layout.spans[at])}"
            body = "\n".join(body_of(wherefrom(layout.encoded(), figure)))
            expected = layout.reworded(body_of(plain))
            with showing(figure, expected, body):
                assert body == expected, "the text differs"
                assert meaning(body) == meaning("\n".join(plain)), "it means something else"
            bodies.append(body)
    return bodies


if __name__ == "__main__":
    drawn = seeds(100)
    bodies = sum(in_parallel(check, drawn), [])
    with_strings = sum("'''año\n\tb  \n'''" in body for body in bodies)
    print(f"{len(bodies)} shortened scripts were word for word, {with_strings} with one string of several lines")
    assert len(bodies) > len(drawn) and with_strings > 0
