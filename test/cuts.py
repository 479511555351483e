"""Runs a script that cuts a sorted list before and after its rewrite, and counts its readings."""
from compared import expect_readings, filled

START = """
import dataclasses, datetime, decimal, functools, operator
def temp(r): return r['temp']
def odd(r, at, value): return value if r['id'] == str(at) else r['temp']
Pair = collections.namedtuple('Pair', 'site value')
@dataclasses.dataclass(order=True)
class Reading:
    value: float
def said(value):
    print('at', value)
    return value
nan = float('nan')
"""


def check(body, readings, is_held=False, sizes=(0, 3, 2100), fails=False):
    expect_readings(f"{START}{filled('LOAD')}\n{filled(body)}", readings, is_held, sizes, fails)
