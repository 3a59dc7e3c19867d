"""Runs the samples in examples/ against the broker that the harness has started."""
import contextlib
import subprocess
import sys
import threading

from support import EXAMPLES
from support.harness import ADDRESS


def sample_command(name, *arguments):
    return [sys.executable, "-B", str(EXAMPLES / name), ADDRESS, *map(str, arguments)]


@contextlib.contextmanager
def sample(name, *arguments, keyboard=subprocess.DEVNULL, redirection=""):
    """Yields the lines that it prints, with their spacing made plain."""
    command = ["sh", "-c", f'exec "$@" {redirection}', "sh", *sample_command(name, *arguments)]
    with subprocess.Popen(command, stdin=keyboard, stdout=subprocess.PIPE, text=True) as process:
        deadline = threading.Timer(60, process.kill)  # So a line that never comes ends the test.
        deadline.start()
        try:
            yield (" ".join(line.split()) for line in process.stdout)
        finally:
            deadline.cancel()
            process.kill()


def skip_to(start, lines):
    return next(line for line in lines if line.startswith(start))
