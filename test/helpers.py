"""What the Python scripts here share. Each starts in an empty folder, with the tool in $PROGRAM."""
import csv
import io
import os
import subprocess

PROGRAM = os.environ["PROGRAM"]
CERTIFICATES = "seafarer,certificate,valid_from,valid_until"


def muster(*arguments, text="", timeout=60):
    """Runs a command that has to succeed, with `text` as its input, and returns what it prints."""
    return subprocess.run(
        [PROGRAM, *arguments],
        check=True, input=text, stdout=subprocess.PIPE, encoding="utf-8", timeout=timeout,
    ).stdout


def load_invented(database, *options, timeout=60):
    """Invents an agency's CSV files in invented/, and makes a database of them."""
    muster("invent", "invented", *options, timeout=timeout)
    muster("init", database, timeout=timeout)
    files = [f"invented/{name}" for name in os.listdir("invented")]
    muster("add", database, *files, timeout=timeout)


def rows(text):
    """Returns the rows of some CSV, without its header."""
    return list(csv.reader(io.StringIO(text)))[1:]
