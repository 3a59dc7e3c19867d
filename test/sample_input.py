#!/usr/bin/env python3
"""Tests the sample student's keyboard: as a pipe, when there's none, and as a job of bash in a terminal.

It reads the sample's processor time from /proc, so it needs Linux.
"""
import contextlib
import itertools
import os
import pathlib
import pty
import select
import shlex
import signal
import sys
import time

sys.dont_write_bytecode = True
from support.harness import broker, run_checks, student
from support.sample_runner import sample, sample_command, skip_to
from feed import Request

LIVE = "live Tuning(number=1, low=0, high=1, channels=1)"


def wait_until(test):
    deadline = time.monotonic() + 20
    while not test():
        assert time.monotonic() < deadline
        time.sleep(0.01)


class Terminal:
    """Has a sample student that asks for 3 sweeps of the dish's one channel."""

    def __init__(self, dish, ending):
        self.dish = dish
        self.witness = student(Request(0, 1, 1, 1))
        self.output, sample_output = os.pipe()
        self.shell, self.keys = pty.fork()
        if self.shell == 0:
            os.dup2(sample_output, 99)
            os.execlp("env", "env", "HISTFILE=", "bash", "--norc", "--noprofile", "--noediting", "-i")
        os.close(sample_output)
        command = shlex.join(sample_command("student.py", 0, 1, 1, 3))
        self.type(f"(echo $BASHPID; exec {command}) >&99 {ending}\n")
        self.sample = int(self.next_line())

    def type(self, text):
        os.write(self.keys, text.encode())

    def next_line(self):
        line = b""
        while not line.endswith(b"\n"):
            assert select.select([self.output], [], [], 10)[0], "the sample printed nothing more"
            line += os.read(self.output, 1)
        return " ".join(line.decode().split())

    def suspend(self):
        self.type("\x1a")
        wait_until(lambda: os.tcgetpgrp(self.keys) == self.shell)

    def foreground(self):
        self.type("fg\n")
        wait_until(lambda: os.tcgetpgrp(self.keys) == self.sample)

    def processor_seconds(self):
        fields = pathlib.Path(f"/proc/{self.sample}/stat").read_text().rpartition(")")[2].split()
        return (int(fields[11]) + int(fields[12])) / os.sysconf("SC_CLK_TCK")

    def publish(self, *powers):
        for power in powers:
            self.dish.publish([(power, False)])
            self.witness.receive()  # The broker has taken it.

    def expect_slice(self, first_sweep, average):
        lines = [self.next_line(), self.next_line()]
        assert lines == [f"from sweep {first_sweep}:", f"0.000 MHz 3 clean {'#' * 40} {average}"], lines


@contextlib.contextmanager
def terminal(ending=""):
    """Yields once the sample is live. `ending` goes at the end of its command."""
    with broker(1) as dish:
        opened = Terminal(dish, ending)
        try:
            assert opened.next_line() == LIVE
            yield opened
        finally:
            for process in (opened.sample, opened.shell):
                os.kill(process, signal.SIGKILL)
            os.waitpid(opened.shell, 0)
            os.close(opened.keys)
            os.close(opened.output)


def enter_starts_the_average_again():
    keyboard, keys = os.pipe()
    with broker(1) as dish, sample("student.py", 0, 1, 1, 2, keyboard=keyboard) as lines:
        skip_to("live", lines)
        witness = student(Request(0, 1, 1, 1))
        dish.publish([(900, False)])
        witness.receive()  # The broker has taken the spoiled sweep.
        os.write(keys, b"\n")
        assert next(lines).startswith("live")

        for power in (4, 6):
            dish.publish([(power, False)])
        assert next(lines) == "from sweep 1:"
        assert next(lines) == "0.000 MHz 2 clean " + "#" * 40 + " 5"


def expect_every_slice_and_no_restart(**options):
    with broker(1) as dish, sample("student.py", 0, 1, 1, 3, **options) as lines:
        assert next(lines, "nothing").startswith("live")
        for _ in range(30):
            dish.publish([(10, False)])
            time.sleep(0.01)
        dish.close()
        expected = []
        for first_sweep in range(0, 30, 3):
            expected += [f"from sweep {first_sweep}:", "0.000 MHz 3 clean " + "#" * 40 + " 10"]
        for line in expected + ["off air"]:
            assert (drawn := next(lines, "nothing")) == line, drawn


def with_its_input_closed_the_student_draws_every_slice():
    expect_every_slice_and_no_restart(redirection="<&-")


def the_student_draws_every_slice_whatever_stands_in_for_a_keyboard():
    silent, _keys = os.pipe()
    failures = []
    for keyboard, errors in itertools.product(("", "</dev/null", "0>/dev/null", "<&-"), ("", "2>&-")):
        try:
            expect_every_slice_and_no_restart(keyboard=silent, redirection=f"{keyboard} {errors}")
        except AssertionError as error:
            failures.append(f"{keyboard} {errors}: {error}")
    assert not failures, "\n".join(["", *failures])


def enter_restarts_the_average_after_a_time_in_the_background():
    for ending in ("", "&"):
        with terminal(ending) as ann:
            if not ending:
                ann.suspend()
                ann.type("bg\n")
            ann.publish(6, 6, 6)
            ann.expect_slice(0, 6)
            ann.foreground()
            ann.publish(900)
            ann.type("\n")
            assert ann.next_line() == LIVE
            ann.publish(3, 3, 3)
            ann.expect_slice(4, 3)


def expect_quiet_drawing(ann, first_sweep):
    before = ann.processor_seconds()
    time.sleep(0.3)
    assert ann.processor_seconds() - before < 0.05
    ann.publish(6, 6, 6)
    ann.expect_slice(first_sweep, 6)


def whatever_came_before_it_draws_and_only_enter_in_the_foreground_restarts():
    failures = []
    for ending, *events in itertools.product(("", "&"), *[("suspend", "background", "ctrl-d")] * 2):
        try:
            with terminal(ending) as ann:
                if ending:
                    ann.foreground()
                for turn, event in enumerate(events):
                    if event == "ctrl-d":
                        ann.type("\x04")
                    else:
                        ann.suspend()
                        if event == "suspend":
                            ann.foreground()
                        else:
                            ann.type("bg\n\n")  # The shell gets that Enter.
                    expect_quiet_drawing(ann, 4 * turn)
                    if event == "background":
                        ann.foreground()
                    ann.publish(900)
                    ann.type("\n")
                    assert ann.next_line() == LIVE
        except AssertionError as error:
            failures.append(f"{ending!r}, {events}: {error}")
    assert not failures, "\n".join(["", *failures])


if __name__ == "__main__":
    run_checks(
        enter_starts_the_average_again,
        with_its_input_closed_the_student_draws_every_slice,
        the_student_draws_every_slice_whatever_stands_in_for_a_keyboard,
        enter_restarts_the_average_after_a_time_in_the_background,
        whatever_came_before_it_draws_and_only_enter_in_the_foreground_restarts,
    )
