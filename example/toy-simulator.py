#!/usr/bin/env python3
"""Shows what a simulator reads and prints. Its physics is made up."""
import json
import math
import sys
import time

CLEAN_FLUX = 100.0

recipe = json.load(sys.stdin)

# The fouling that each chemical removes, as a multiple of the clean membrane's resistance.
fouling = {"hypochlorite": 0.9, "citric acid": 0.3}
damage = 0.0
for step in recipe["steps"]:
    print(f"soaking in {step['chemical']}", flush=True)
    time.sleep(step["soak_minutes"] / 200)
    loosened = 1 - math.exp(-step["dose_mg_per_litre"] * step["soak_minutes"] / 8000)
    flushed = 1 - math.exp(-3 * step["flush_litres"] / recipe["bath_litres"])
    fouling[step["chemical"]] *= 1 - loosened * flushed
    if step["dose_mg_per_litre"] > 5000:
        damage = 0.4

cleaned_flux = CLEAN_FLUX / (1 - damage + sum(fouling.values()))
print(f"result cleaned_flux={cleaned_flux:.2f} clean_membrane_flux={CLEAN_FLUX:.2f}")
