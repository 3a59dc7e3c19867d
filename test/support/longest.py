"""Two checks that real_size.py runs on a few channels, and slow/largest_sum.py on all of them."""
from support.harness import MAX_POWER, broker, student
from feed import Comparison, Request, Slice, reference_frame, sweep_frame


def the_longest_average_is_exact(channels=16):
    with broker(channels) as dish:
        request = Request(0, channels, channels, 65_535)
        client = student(request)
        row = sweep_frame([(MAX_POWER, False)] * channels)
        for _ in range(65_535):
            dish.socket.sendall(row)
        count = channels * 65_535
        assert client.receive() == Slice(request, 1, 0, [(MAX_POWER * count, count)])


def the_longest_run_is_exact(channels=16):
    with broker(channels) as dish:
        request = Request(0, channels, channels, 1)
        client = student(request, compares=True)
        row = reference_frame([(MAX_POWER, False)] * channels)
        for _ in range(65_536):
            dish.socket.sendall(row)
        dish.publish([(1, False)] * channels)
        count = channels * 65_535
        assert client.receive() == Comparison(request, 1, 0, 0, 65_535, [(channels, channels, MAX_POWER * count, count)])
