#!/usr/bin/env python3
"""Types every order of all 365 nights into the built game, by names and by initials.

It knows only what the game prints, and takes about two minutes of processor time:

    stet build -o tmp/cake && PROGRAM=tmp/cake slow/every_order.py
"""
import itertools
import multiprocessing
import os
import re
import subprocess
import time

REPLAY = "The crew shut their eyes and go through it again."


def play(night, lines):
    command = [os.environ["PROGRAM"], str(night)]
    typed = "".join(line + "\n" for line in lines)
    shown = subprocess.run(command, input=typed, capture_output=True, text=True, check=True).stdout
    assert max(map(len, shown.splitlines())) <= 78, night
    return shown


def rows(table):
    return [re.split(" {2,}", line.strip()) for line in table.splitlines()]


def table_under(heading, page):
    return rows(page.split(heading + "\n")[1].split("\n\n")[0])


def check_night(night):
    start = time.monotonic()
    opening = play(night, [])
    assert time.monotonic() - start < 1, f"night {night} was slow to open"

    habits = {
        name: dict(cell.split(" > ") for cell in cells)
        for name, *cells in table_under("(who turns what into what)", opening)
    }
    _, (_, *old), _, (_, *new) = table_under("Scenery", opening)

    def scenery(order):
        flats = old
        for name in order:
            flats = [habits[name].get(picture, picture) for picture in flats]
        return flats

    # Returns how many of the orders were toasted.
    def check(orders):
        shown = play(night, [" ".join(order) for order in orders])
        assert shown == play(night, ["".join(name[0] for name in order) for order in orders]), night

        for order, reply in zip(orders, shown.split(REPLAY)[1:], strict=True):
            _, replay, _, dream, *_ = reply.split("\n\n")
            _, *turns, (_, *result) = rows(replay)
            assert tuple(turn[0] for turn in turns) == order and result == scenery(order), order
            jokes = dream.count("\n    ")
            assert jokes == sum(was != now for was, now in zip(old, result)), order

        return shown.count("who painted the cake!")

    # A toast stops the guessing, so each order that could win is tried in a game of its own.
    orders = list(itertools.permutations(habits))
    assert check([order for order in orders if scenery(order) != new]) == 0, night
    assert sum(check([order]) for order in orders if scenery(order) == new) == 1, night
    return len(orders)


if __name__ == "__main__":
    with multiprocessing.Pool() as pool:
        print(sum(pool.imap_unordered(check_night, range(1, 366))), "orders were played out")
