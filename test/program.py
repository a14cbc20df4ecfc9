"""Runs the built program, $PROGRAM, for the scripts. Each script has an empty folder of its own."""
import csv
import io
import os
import pathlib
import re
import subprocess

import svg


class Survey:
    """Responses to run the program on. `dialect` says how to write them, as csv.writer takes it."""

    def __init__(self, header, rows, **dialect):
        text = io.StringIO()
        csv.writer(text, **dialect).writerows([header, *rows])
        self.contents = text.getvalue().encode()

    def run(self, options):
        """Returns what the program prints. It has to exit with 0."""
        pathlib.Path("in.csv").write_bytes(self.contents)
        return subprocess.check_output([os.environ["PROGRAM"], "in.csv", *options]).decode()

    def table(self, options):
        """Returns the rows of --table, with its header first."""
        return list(csv.reader(self.run([*options, "--table"]).splitlines()))

    def picture(self, options):
        return svg.Picture(self.run(options))


def questions(names, whether=()):
    """Returns the options that split by these columns. `whether` has the positions of those that take --whether."""
    return [f"--{'whether' if at in whether else 'question'}={name}" for at, name in enumerate(names)]


def rounds_to(text, value, places=2):
    """Whether the program printed this value, with so many decimal places. Only a negative one may have a sign."""
    sign = "-?" if value < 0 else ""
    return re.fullmatch(rf"{sign}\d+\.\d{{{places}}}", text) and abs(float(text) - value) <= 0.5 / 10**places + 1e-6
