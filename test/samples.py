#!/usr/bin/env python3
"""Runs the sample receiver and the sample student against the built broker, and reads what they print."""
import signal
import subprocess
import sys

sys.dont_write_bytecode = True
from support.harness import TOKEN, broker, receiver, run_checks, started, student
from support.sample_runner import sample, sample_command, skip_to
from feed import Request


def the_ripple_hides_the_line_until_it_is_divided_out():
    request = (1_420_000_000, 1_420_800_000, 50_000, 30)
    with started(), sample("student.py", *request) as plain, sample("student.py", *request, "--compare") as compared:
        assert [next(plain), next(compared)] == ["off air"] * 2
        with sample("receiver.py", TOKEN, "--switch"):
            assert skip_to("from", plain) == "from sweep 0:"
            assert skip_to("from", compared) == "from sweep 0, against 30 references:"
            means = [float(next(plain).split()[-1]) for _ in range(16)]
            excesses = [float(next(compared).split()[2]) for _ in range(16)]

    # The line is in values 7 and 8. Each margin is more than five times the noise.
    assert max(means[7:9]) < max(means[:5] + means[11:]), means
    assert sum(excesses[6:10]) / 4 > 0.08, excesses
    assert abs(sum(excesses[:4] + excesses[12:]) / 8) < 0.13, excesses


def the_student_draws_each_average_as_a_bar():
    with broker(3) as dish:
        dish.tune(0, 3000, 3)
        with sample("student.py", 0, 3000, 1000, 1) as lines:
            skip_to("live", lines)
            dish.publish([(8, False), (9, True), (2, False)])
            assert [next(lines) for _ in range(4)] == [
                "from sweep 0:",
                "0.000 MHz 1 clean " + "#" * 40 + " 8",
                "0.001 MHz 0 clean all flagged",
                "0.002 MHz 1 clean " + "#" * 10 + " 2",
            ]


def a_student_who_is_refused_prints_just_the_reason():
    with broker(3) as dish:
        dish.tune(0, 3000, 3)
        command = sample_command("student.py", 0, 3000, 700, 1)
        ended = subprocess.run(command, stdin=subprocess.DEVNULL, capture_output=True, text=True, timeout=60)
    reason = "ask for 1 or more whole widths up to 3 THz, and 1 or more sweeps\n"
    assert (ended.returncode, ended.stdout, ended.stderr) == (1, "", reason), ended


def ending_of(command, end):
    """Calls `end` with a sample's process, and returns its exit code and its standard error."""
    with subprocess.Popen(
        command,
        stdin=subprocess.DEVNULL,
        stdout=subprocess.PIPE,
        stderr=subprocess.PIPE,
        text=True,
        preexec_fn=lambda: signal.signal(signal.SIGINT, signal.SIG_DFL),  # This script may be ignoring it.
    ) as process:
        try:
            end(process)
            return process.wait(60), process.stderr.read()
        finally:
            process.kill()


def wait_for_the_sample_receiver():
    student(Request(1_420_000_000, 1_420_800_000, 800_000, 1)).receive()


def a_receiver_that_is_replaced_prints_just_the_reason():
    def replace(_process):
        wait_for_the_sample_receiver()
        receiver()

    with started():
        assert ending_of(sample_command("receiver.py", TOKEN), replace) == (1, "another receiver has signed in\n")


def ctrl_c_stops_each_sample_quietly():
    def interrupt_the_student(process):
        process.stdout.readline()
        process.send_signal(signal.SIGINT)

    def interrupt_the_receiver(process):
        wait_for_the_sample_receiver()
        process.send_signal(signal.SIGINT)

    with started():
        assert ending_of(sample_command("student.py", 0, 1, 1, 1), interrupt_the_student) == (130, "")
        assert ending_of(sample_command("receiver.py", TOKEN), interrupt_the_receiver) == (130, "")


def the_student_says_why_a_value_cannot_be_compared():
    with broker(5) as dish, sample("student.py", 0, 5, 1, 1, "--compare") as lines:
        skip_to("live", lines)
        sweep = [(6, False), (3, False), (1, True), (1, False), (1, False)]
        dish.publish(sweep)
        assert next(lines) == "from sweep 0: can't compare, with no reference under this tuning"

        for _ in range(2):
            dish.publish_reference([(4, False), (4, False), (4, False), (4, True), (0, False)])
        dish.publish(sweep)
        assert next(lines) == "from sweep 1, against 2 references:"
        assert [next(lines).split(" MHz ")[1] for _ in range(5)] == [
            "+0.50 " + "#" * 40,
            "-0.25 " + "-" * 20,
            "all flagged",
            "reference all flagged",
            "reference is zero",
        ]


if __name__ == "__main__":
    run_checks(
        the_ripple_hides_the_line_until_it_is_divided_out,
        the_student_draws_each_average_as_a_bar,
        a_student_who_is_refused_prints_just_the_reason,
        a_receiver_that_is_replaced_prints_just_the_reason,
        ctrl_c_stops_each_sample_quietly,
        the_student_says_why_a_value_cannot_be_compared,
    )
