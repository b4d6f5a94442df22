"""What the scripts in this folder share. Each starts in an empty folder of its own."""
import os
import struct
import subprocess
import sys

# The scripts get the demo from here.
sys.path.insert(0, os.path.join(os.path.dirname(os.path.abspath(__file__)), "..", "demo"))
import make_survey

PROGRAM = os.environ["PROGRAM"]
HEADER_SIZE = 128


def read(path):
    with open(path, "rb") as file:
        return file.read()


def read_folder(path):
    """Returns each file's contents by its name, in order of name."""
    return {name: read(f"{path}/{name}") for name in sorted(os.listdir(path))}


def write(path, contents, mode="wb"):
    with open(path, mode) as file:
        file.write(contents)


def attempt(*arguments, piped=b"", timeout=None):
    """Runs the built program, and returns its exit code, its output and its errors."""
    result = subprocess.run([PROGRAM, *arguments], input=piped, capture_output=True, timeout=timeout)
    return result.returncode, result.stdout.decode(), result.stderr.decode()


def strata(*arguments):
    """Runs a command that has to succeed, and returns its output."""
    code, output, errors = attempt(*arguments)
    assert code == 0, (arguments, code, errors)
    return output


def header(samples, number=1, position=0, sample_size=2):
    return struct.pack("<6f104x", number, position, samples, 0, 0, sample_size)
