"""Summarizes the log of a cell tower's backup generators."""
import csv
import sys
from collections import defaultdict

with open(sys.argv[1], newline="") as log:
    readings = list(csv.DictReader(log))

running = [r for r in readings if r["state"] == "on"]
average = sum(float(r["temp"]) for r in running) / len(running)
print(f"{len(running)} of {len(readings)} readings were running, at {average:.1f} C on average")

# Readings that ran warmer than usual
above = sum(1 for r in running if float(r["temp"]) > average)
print(above, "were above that")

hottest = max(readings, key=lambda r: float(r["temp"]))
print("The hottest was", hottest["id"], "at site", hottest["site"])

fuel = defaultdict(float)
for r in running:
    fuel[r["site"]] += float(r["fuel"])
for site in sorted(fuel):
    print(f"Site {site} used {fuel[site]:.1f} litres")

for r in readings:
    if r["state"] == "fault":
        print("Fault at", r["id"])
