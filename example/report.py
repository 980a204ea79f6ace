"""A small monthly report, to try the command on."""
import csv
import sys
from collections import defaultdict

MOISTURE = 0.03  # share of the wet weight
CUTOFF = 0.25  # % Cu
RECOVERY = {"copper": 0.88, "moly": 0.55}
DIESEL_PER_TRIP = 190  # litres


def load(name):
    with open(name, newline="") as file:
        rows = list(csv.DictReader(file))
    print(f"{name}: {len(rows)} rows")
    return rows


def dry(wet):
    return wet * (1 - MOISTURE)


trips = load("trips.csv")
shifts = load("shifts.csv")
if not trips:
    print("no trips this month")
    sys.exit(1)

metal = defaultdict(float)
waste = diesel = 0
for trip in trips:
    diesel += DIESEL_PER_TRIP
    tonnes = dry(float(trip["wet_t"]))
    if float(trip["cu"]) < CUTOFF:
        waste += tonnes
        continue
    metal["copper"] += tonnes * float(trip["cu"]) / 100
    metal["moly"] += tonnes * float(trip["mo"]) / 100

hours = sum(float(shift["hours"]) for shift in shifts)
copper = metal["copper"] * RECOVERY["copper"]
moly = metal["moly"] * RECOVERY["moly"]
print(f"Cu {copper:.2f} t, Mo {moly:.3f} t, waste {waste:.0f} t, {diesel / hours:.1f} l/h")
