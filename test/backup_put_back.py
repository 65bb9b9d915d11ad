#!/usr/bin/env python3
"""Puts a backup of a million seafarers back while a command is changing the database."""
import os
import subprocess

PROGRAM = os.environ["PROGRAM"]


def output(*command):
    return subprocess.run(command, check=True, stdout=subprocess.PIPE, text=True, timeout=60).stdout


def is_writing():
    if os.path.exists("db/pages-2"):
        return True
    try:
        return os.path.getsize("db/pages-1") != os.path.getsize("loaded/pages-1")
    except FileNotFoundError:  # It has moved on to pages-2.
        return True


def check(arguments, people, copy_option):
    """Swaps the folders once the command has started to write, or to read its file."""
    output("cp", "-a", "loaded", "db")
    output("cp", copy_option, "db", "backup")
    running = subprocess.Popen([PROGRAM, *arguments])
    pipe = open("pipe", "w") if "pipe" in arguments else None
    while not pipe and running.poll() is None and not is_writing():
        pass

    os.rename("db", "old")
    os.rename("backup", "db")
    if pipe:
        with pipe:
            pipe.write("seafarer,name\nNEW,Nena\n")

    assert running.wait(timeout=60) == 0
    output("diff", "-r", "loaded", "db")
    assert output(PROGRAM, "verify", "old") == "ok\n"
    assert output(PROGRAM, "stats", "old").startswith(f"seafarers {people}\n")
    output("rm", "-r", "db", "old")


output(PROGRAM, "invent", "crew", "--seafarers", "1000000")
output(PROGRAM, "init", "loaded")
output(PROGRAM, "add", "loaded", *(f"crew/{name}" for name in os.listdir("crew")))
os.mkfifo("pipe")
for copy_option in ["-a", "-al"]:
    check(["compact", "db"], 1_000_000, copy_option)
    check(["merge", "db", "S0000001", "S0900000"], 999_999, copy_option)
    check(["add", "db", "pipe"], 1_000_001, copy_option)
