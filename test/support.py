"""What the scripts in test/ and slow/ share. They run the built program, whose path is in PROGRAM.

A script called answers_* checks what the program prints or saves, and one called speed_* checks how
long it takes.
"""
import array
import collections
import hashlib
import os
import subprocess
import threading
import time

PROGRAM = os.environ["PROGRAM"]

Cost = collections.namedtuple("Cost", "seconds processor_seconds megabytes")


def measure(arguments, most_seconds=None):
    """Runs a command that has to succeed, and leaves what it prints in the file "printed"."""
    with open("printed", "w") as file:
        start = time.monotonic()
        child = subprocess.Popen([PROGRAM, *arguments.split()], stdout=file)
    timer = threading.Timer(most_seconds, child.kill)
    timer.daemon = True
    timer.start()
    _, status, usage = os.wait4(child.pid, 0)
    seconds = time.monotonic() - start
    timer.cancel()
    assert status == 0, f"{arguments}: it ended with status {status} after {seconds:.1f} s"
    return Cost(seconds, usage.ru_utime + usage.ru_stime, usage.ru_maxrss // 1024)


def printed():
    """Yields the lines that the last command printed, after their heading."""
    with open("printed") as file:
        file.readline()
        for line in file:
            yield line.removesuffix("\n")


def quake(arguments):
    """Runs a command that has to succeed, and returns the lines after its heading."""
    measure(arguments)
    return list(printed())


def write_lines(name, lines):
    with open(name, "w") as file:
        file.writelines(f"{line}\n" for line in lines)


def prepare(layers, places):
    """Makes the files "speeds" and "times", for stations called S0, S1 and so on."""
    write_lines("layers", layers)
    write_lines("stations", (f"S{i} {x} {y} {z}" for i, (x, y, z) in enumerate(places)))
    measure("model layers -o speeds")
    measure("times speeds stations -o times")


def write_row_of_times(grids):
    """Makes the file "times" for one row of cells that are 2 m wide, with S0's grid first."""
    names = " ".join(f"S{station}" for station in range(len(grids)))
    with open("times", "wb") as file:
        file.write(f"quake-times {len(grids[0])} 1 1 2 {names}\n".encode())
        file.writelines(array.array("I", grid) for grid in grids)


def read_numbers(name, kind):
    """Returns the numbers in a file of speeds ("H") or times ("I")."""
    with open(name, "rb") as file:
        file.readline()
        return array.array(kind, file.read())


def simulate(options):
    """Returns each arrival's event, station and seconds. Every event has to be heard."""
    arrivals = map(str.split, quake(f"simulate times {options}"))
    return [(event, station, float(seconds)) for event, station, seconds in arrivals]


def write_arrivals(arrivals, delays={}):
    """Makes the file "arrivals", with some stations' clocks off by so many seconds."""
    write_lines("arrivals", (f"{event} {station} {seconds + delays.get(station, 0):.5f}"
                             for event, station, seconds in arrivals))


def digest(name):
    """Returns the start of a file's SHA-256."""
    with open(name, "rb") as file:
        return hashlib.file_digest(file, "sha256").hexdigest()[:16]
