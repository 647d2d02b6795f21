#!/usr/bin/env python3
# Runs each kind of command that prints, with each way that its output can be lost.
import os
import signal
import subprocess

files = {"budget": "service a { target 100% }", "plain": "a 1", "night": "times: 1\na 1"}
for name, text in files.items():
    with open(name, "w") as out:
        out.write(text)

COMMANDS = [
    "--help",
    "-h",
    "budget plain --help",
    "budget plain",
    "budget plain -c 0",  # A shortfall that couldn't be shown isn't exit code 4.
    "budget night",
    "budget night --at 1",
    "budget night --brief -c 0",
]
REDIRECTIONS = [">&-", "1< budget"] + (["> /dev/full"] if os.access("/dev/full", os.W_OK) else [])


def run(arguments, **options):
    command = f'exec "$PROGRAM" {arguments}'
    result = subprocess.run(command, shell=True, stderr=subprocess.PIPE, timeout=60, **options)
    return result.returncode, result.stderr.decode()


failures = []
for command in COMMANDS:
    for redirection in REDIRECTIONS:
        code, message = run(f"{command} {redirection}")
        if code != 3 or not message.startswith("budget-tree: the output is incomplete: "):
            failures.append(f"{command} {redirection}: exit {code}, {message!r}")

    # Python ignores SIGPIPE, and so does its child unless that's restored. A shell shows both as 141.
    for restores, expected in [(True, -signal.SIGPIPE), (False, 141)]:
        reader, writer = os.pipe()
        os.close(reader)
        code, message = run(command, stdout=writer, restore_signals=restores)
        os.close(writer)
        if (code, message) != (expected, ""):
            failures.append(f"{command}, with no reader: exit {code}, {message!r}")

assert not failures, "\n".join(failures)
