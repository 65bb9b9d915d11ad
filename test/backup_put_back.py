#!/usr/bin/env python3
"""Puts a backup of a million seafarers back while a command is changing the database."""
import os
import subprocess

from helpers import PROGRAM, load_invented, muster


def run(*command):
    subprocess.run(command, check=True, timeout=60)


def is_writing():
    if os.path.exists("db/pages-2"):
        return True
    try:
        return os.path.getsize("db/pages-1") != os.path.getsize("loaded/pages-1")
    except FileNotFoundError:  # It has moved on to pages-2.
        return True


def check(arguments, people, copy_option):
    """Swaps the folders once the command has started to write, or to read its file."""
    run("cp", "-a", "loaded", "db")
    run("cp", copy_option, "db", "backup")
    running = subprocess.Popen([PROGRAM, *arguments])
    pipe = open("pipe", "w") if "pipe" in arguments else None
    while not pipe and running.poll() is None and not is_writing():
        pass

    os.rename("db", "old")
    os.rename("backup", "db")
    if pipe:
        with pipe:
            pipe.write("seafarer,name\nNEW,Nena\n")

    assert running.wait(timeout=60) == 0
    run("diff", "-r", "loaded", "db")
    assert muster("verify", "old") == "ok\n"
    assert muster("stats", "old").startswith(f"seafarers {people}\n")
    run("rm", "-r", "db", "old")


load_invented("loaded", "--seafarers", "1000000")
os.mkfifo("pipe")
for copy_option in ["-a", "-al"]:
    check(["compact", "db"], 1_000_000, copy_option)
    check(["merge", "db", "S0000001", "S0900000"], 999_999, copy_option)
    check(["add", "db", "pipe"], 1_000_001, copy_option)
