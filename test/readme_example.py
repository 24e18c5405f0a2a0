#!/usr/bin/env python3
# Runs README.md's first example, which has to print what's shown there, apart from the dates.
import os
import pathlib
import re
import subprocess
import textwrap

top = pathlib.Path(__file__).resolve().parent.parent
readme = (top / "README.md").read_text(encoding="utf-8")
command, shown = re.search(r"^    \$ (python3 .*)\n((?:    .*\n|\n)+)", readme, re.M).groups()
words = [os.environ["PROGRAM"] if word == "tmp/main" else word for word in command.split()]
printed = subprocess.check_output(words, cwd=top, text=True, timeout=60)


def without_dates(text):
    return re.sub(r"\d{4}-\d\d-\d\d", "DATE", text.strip())


assert without_dates(printed) == without_dates(textwrap.dedent(shown)), printed
