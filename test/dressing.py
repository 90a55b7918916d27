"""Gives a bare program the layout of a real file: indentation, comments, decorators and neighbors."""
import itertools
import re

from placement import MARK

FIRST_LINES = ["#!/usr/bin/env python3", "# -*- coding: utf-8 -*-", "#!/bin/python\n# coding=utf-8",
               "# A title.\n# vim: fileencoding=utf-8", "# Notes on coding.", "# A license.\n"]
PREAMBLES = ["'''A module.\n# Not a comment.'''", "from __future__ import annotations", "import os\n"]
NEIGHBORS = ["def other(a):\n return a\n # the end of other", "class Other:\n size = 1\n\n", "limit = [\n 1,\n # é\n]",
             "text = '''\ndef f():\n# '''", "size = 1 + \\\n 2", "if __name__ == 'main':\n pass", "\f"]
DECORATORS = ["@decorate", "@decorate(\n decorate\n)", "@decorate\n@decorate"]
INDENTS = [["    "], ["    "], ["  "], ["\t"], ["\t", "  ", "    "]]


def dress(rng, text):
    def some(choices, chance):
        return "".join(f"{choice}\n" for choice in choices if rng.random() < chance)

    def decorate(match):
        lines = some([rng.choice(DECORATORS)], 0.3).splitlines(keepends=True)
        return "".join(match[1] + line for line in lines) + match[0]

    text = re.sub(r"^( *)(async def|def|class) ", decorate, text, flags=re.MULTILINE)
    text = some(PREAMBLES, 0.12) + some(NEIGHBORS, 0.1) + text + some(NEIGHBORS, 0.05)
    text = some([rng.choice(FIRST_LINES)], 0.4) + reindent(rng, add_comments(rng, text))
    if rng.random() < 0.15:
        text = text.rstrip("\n")
    if rng.random() < 0.2:
        text = text.replace("\n", "\r\n")
    return MARK * (rng.random() < 0.2) + text


def add_comments(rng, text):
    numbers, lines = itertools.count(), []
    for line in text.removesuffix("\n").split("\n"):
        indent = re.match(" *", line)[0]
        chance = 0.5 if re.match(" *(@|def|async def|class)", line) else 0.15
        while rng.random() < chance and not "".join(lines[-1:]).endswith("\\"):
            comment = rng.choice([indent] * 4 + ["", indent + " "]) + f"# note é{next(numbers)}"
            lines.append(rng.choice([comment, comment, comment, "", indent]))
        has_note = rng.random() < 0.1 and not line.endswith("\\")
        lines.append(line + f"  # return {next(numbers)}" * has_note)
    return "\n".join(lines) + "\n"


def reindent(rng, text):
    """Replaces each leading space, which stands for a level, with that level's own indentation."""
    choices = rng.choice(INDENTS)
    levels = [rng.choice(choices) for _ in range(30)]
    return re.sub("^ +", lambda match: "".join(levels[: len(match[0])]), text, flags=re.MULTILINE)
