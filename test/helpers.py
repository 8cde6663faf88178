"""What the scripts that check the built program against GCC have in common."""
import os
import re
import subprocess


def skip(reason):
    with open(os.environ["SKIP_FILE"], "w") as file:
        file.write(reason)
    raise SystemExit


def require_gcc():
    """Skips the script unless GCC builds programs for x86-64 on Linux."""
    try:
        machine = subprocess.run(["gcc", "-dumpmachine"], text=True, capture_output=True).stdout
    except FileNotFoundError:
        machine = ""
    if not machine.startswith("x86_64-linux"):
        skip("this needs GCC for x86-64 on Linux")


def run(records, text, *options):
    """Runs the built program on some records, with a list or a source as its input."""
    with open("records.h", "w") as file:
        file.write(records)
    return subprocess.run([os.environ["PROGRAM"], *options, "records.h"], input=text, text=True, capture_output=True)


def rewrite(records, source):
    """Returns the rewritten source, and the numbers of the lines that were reported."""
    done = run(records, source, "--rewrite")
    reported = {int(line) for line in re.findall(r"(?m)^(\d+): ", done.stderr)}
    assert done.returncode == bool(reported), (done.stderr, records)
    return done.stdout, reported
