#!/usr/bin/env python3
"""Runs the built program, $PROGRAM, at the size of a national election and far beyond it.

Its awards are checked against Python's own exact fractions, on numbers too large for the model in
src/model.tests.
"""
import json
import os
import pathlib
import random
import re
import subprocess
from fractions import Fraction

RULES = pathlib.Path(__file__).resolve().parent.parent / "examples" / "estonia.json"


def run(*arguments):
    return subprocess.run([os.environ["PROGRAM"], *arguments], capture_output=True, text=True)


def make_election(seats, party_count, district_count, station_count, most_votes):
    rng = random.Random(seats)
    parties = [f"P{number}" for number in range(party_count)]

    def station():
        return {party: rng.randrange(most_votes // (at + 1)) for at, party in enumerate(parties)}

    districts = [
        {
            "name": f"D{number}",
            "seats": seats // district_count,
            "stations": [station() for _ in range(station_count)],
        }
        for number in range(district_count)
    ]
    return {"council_seats": seats, "parties": parties, "districts": districts}


def expected_winners(election):
    """Lists each seat's winner under the example rules, for an election with no equal figures."""
    parties, districts = election["parties"], election["districts"]
    totals = [{p: sum(s[p] for s in district["stations"]) for p in parties} for district in districts]
    national = {party: sum(votes[party] for votes in totals) for party in parties}
    passed = [party for party in parties if national[party] * 20 >= sum(national.values())]

    winners = []
    for district, votes in zip(districts, totals):
        seats = district["seats"]
        quota = Fraction(sum(votes.values()), seats)
        bids = [(votes[party] / quota - held, party) for party in passed for held in range(seats)]
        winners += [party for left, party in sorted(bids)[::-1][:seats] if left >= Fraction(3, 4)]

    seats = election["council_seats"] - len(winners)
    held = {party: winners.count(party) for party in passed}
    bids = [
        (Fraction(national[party] ** 10, (held[party] + number + 1) ** 9), party)
        for party in passed
        for number in range(seats)
    ]
    return winners + [party for _, party in sorted(bids)[::-1][:seats]]


def check(election):
    pathlib.Path("election.json").write_text(json.dumps(election))
    allocated = run("allocate", RULES, "election.json")
    assert allocated.returncode == 0, allocated.stderr
    assert re.findall(r"^  \d+: (\w+)", allocated.stdout, re.M) == expected_winners(election)

    compared = run("compare", RULES, "election.json")
    assert compared.stdout == f"Every award agrees, for {election['council_seats']} seats.\n"


def check_decided(district_count):
    """Decides a tie in every district, for the parties that the older module favours."""
    parties = ["A", "B", "C", "D"]
    names = [f"D{number}" for number in range(district_count)]
    districts = [{"name": name, "seats": 3, "stations": [dict.fromkeys(parties, 75)]} for name in names]
    seats = 3 * district_count
    election = {"council_seats": seats, "parties": parties, "districts": districts}
    decisions = {"districts": {name: {"tied": parties, "winners": ["C", "A", "B"]} for name in names}}
    pathlib.Path("election.json").write_text(json.dumps(election))
    pathlib.Path("decisions.json").write_text(json.dumps(decisions))

    allocated = run("allocate", RULES, "election.json", "--decisions", "decisions.json")
    assert allocated.returncode == 0, allocated.stderr
    assert allocated.stdout.endswith(f"({seats} by tie decision), 0 awaiting a tie decision\n")

    compared = run("compare", RULES, "election.json", "--decisions", "decisions.json")
    assert compared.returncode == 0, compared.stderr
    assert re.findall(r"in district (\w+), .* decided for A, B, C$", compared.stdout, re.M) == names

    # An order with the same winners gives the same reports, alone or beside the decisions.
    order = {"order": ["C", "A", "B"]}
    for drawn in order, order | decisions:
        pathlib.Path("decisions.json").write_text(json.dumps(drawn))
        for command, expected in ("allocate", allocated), ("compare", compared):
            counted = run(command, RULES, "election.json", "--decisions", "decisions.json")
            assert (counted.returncode, counted.stdout) == (0, expected.stdout), counted.stderr


def check_long_order(party_count):
    """Decides a tie among all of the parties, for half as many seats."""
    parties = [f"P{number}" for number in range(party_count)]
    seats = party_count // 2
    district = {"name": "D", "seats": 0, "stations": [dict.fromkeys(parties, 75)]}
    election = {"council_seats": seats, "parties": parties, "districts": [district]}
    order = random.Random(1).sample(parties, party_count)
    pathlib.Path("rules.json").write_text(RULES.read_text().replace("5%", "0%"))
    pathlib.Path("election.json").write_text(json.dumps(election))
    pathlib.Path("decisions.json").write_text(json.dumps({"order": order}))

    allocated = run("allocate", "rules.json", "election.json", "--decisions", "decisions.json")
    assert allocated.returncode == 0, allocated.stderr
    assert f"DECIDED for {', '.join(sorted(order[:seats]))}, in a tie" in allocated.stdout


check(make_election(101, party_count=12, district_count=12, station_count=40, most_votes=900))
check(make_election(10_000, party_count=30, district_count=100, station_count=100, most_votes=10**14))
check_decided(district_count=50_000)
check_long_order(party_count=10_000)

invented = run("invent", RULES, "--count", "2000", "--seats", "101", "--votes", str(2**63 - 1))
assert invented.stdout.startswith("2000  elections\n2000  every award agrees\n"), invented

near = run("near-ties", RULES, "--seats", "40", "--votes", str(2**63 - 1))
assert near.returncode == 1 and "effect: the parties end up with different seats" in near.stdout, near
