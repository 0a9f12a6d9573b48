"""Runs the built program, $PROGRAM, for the scripts in this folder."""
import concurrent.futures
import dataclasses
import math
import os
import resource
import subprocess
import tempfile
import zlib


@dataclasses.dataclass
class Run:
    exit_code: int
    text: str  # its standard output, unless that was sent elsewhere
    errors: str
    seconds: float  # of the processor's time, so that a busy machine makes little difference


def attempt_path(path, *arguments, stdout=subprocess.PIPE, **options):
    """Runs a command on the script at a path, however that ends. The options are subprocess.run's."""
    before = resource.getrusage(resource.RUSAGE_CHILDREN).ru_utime
    command = [os.environ["PROGRAM"], *arguments, path]
    ended = subprocess.run(command, stdout=stdout, stderr=subprocess.PIPE, text=True, **options)
    seconds = resource.getrusage(resource.RUSAGE_CHILDREN).ru_utime - before
    return Run(ended.returncode, ended.stdout, ended.stderr, seconds)


def attempt(lines, *arguments, **options):
    """Runs a command on a script with these lines, however that ends."""
    with tempfile.NamedTemporaryFile("w", suffix=".theater") as script:
        script.write("\n".join(lines))
        script.flush()
        return attempt_path(script.name, *arguments, **options)


def run(lines, *arguments, exit_code=0, most_seconds=math.inf, **options):
    """Runs a command that has to end with this exit code and in this time, and prints its time."""
    ended = attempt(lines, *arguments, **options)
    print(f"{' '.join(arguments)}: {ended.seconds:.2f} s")
    assert ended.exit_code == exit_code, (ended.exit_code, ended.errors)
    assert ended.seconds < most_seconds
    return ended


def checksum(lines, *arguments):
    """Runs a command whose output may be too large to keep, and returns the CRC-32 of that."""
    def add_up(pipe):
        total = 0
        while chunk := pipe.read1(1 << 20):
            total = zlib.crc32(chunk, total)
        return total

    read_end, write_end = os.pipe()
    with open(read_end, "rb") as reader, concurrent.futures.ThreadPoolExecutor() as pool:
        found = pool.submit(add_up, reader)
        with open(write_end, "wb") as writer:
            run(lines, *arguments, stdout=writer)
        return found.result()
