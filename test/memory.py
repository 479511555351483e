"""Measures the most memory that a script takes, in a process of its own."""
import subprocess
import sys

from compared import IMPORTS

# The modules are imported first, so that they aren't counted. The script's output is thrown away.
TRACING = IMPORTS + """
import contextvars, copy, dataclasses, heapq, math, os, queue, statistics, threading, tracemalloc, weakref
script = compile(open('new.py').read().replace('BATCH_SIZE = 1000', 'BATCH_SIZE = ' + sys.argv.pop()), 'new.py', 'exec')
sys.stdout = open(os.devnull, 'w', buffering=1)
tracemalloc.start()
exec(script, {'__name__': '__main__'})
print(tracemalloc.get_traced_memory()[1], file=sys.stderr)
"""
WHOLE_PROCESS = """
import resource, runpy, sys
runpy.run_path(sys.argv[1])
print(resource.getrusage(resource.RUSAGE_SELF).ru_maxrss >> (20 if sys.platform == "darwin" else 10), file=sys.stderr)
"""


def measured(*arguments):
    done = subprocess.run([sys.executable, *arguments], capture_output=True, text=True, check=True)
    return done.stdout, int(done.stderr)


def peak_bytes(batch_size):
    """Counts the new script's own objects. Small batches let a short log show whether it's held."""
    return measured("-S", "-c", TRACING, str(batch_size))[1]


def output_and_megabytes(name):
    """Counts the whole process, as a user would, so it takes a long log to show anything."""
    return measured("-c", WHOLE_PROCESS, name)
