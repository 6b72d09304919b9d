"""The older seat count, which totals districts and allocates seats with floats.

This is the module under audit. It rounds as floats do, and gives a tied seat to whichever party is
listed first. Don't mend that here: finding where it matters is the audit's job.
"""
import math


def total_district(parties, stations):
    """Adds up the polling stations' results, each a dict of votes by party."""
    totals = {party: 0 for party in parties}
    for station in stations:
        for party, votes in station.items():
            totals[party] += votes
    return totals


def district_quota(formula, votes, seats):
    if formula == "hare":
        return votes / seats
    if formula == "hagenbach_bischoff":
        return votes / (seats + 1)
    if formula == "droop":
        return math.floor(votes / (seats + 1)) + 1.0
    raise ValueError(f"unknown quota: {formula}")


def divisor(rules, seats_held):
    listed = rules["divisors"]
    if seats_held < len(listed):
        base = listed[seats_held]
    else:
        base = listed[-1] + rules["divisor_step"] * (seats_held - len(listed) + 1)
    return base ** rules["divisor_power"]


def qualified(national, threshold):
    needed = sum(national.values()) * threshold
    return [party for party, votes in national.items() if votes > 0 and votes >= needed]


def allocate_district(rules, district, parties):
    votes, seats = district["votes"], district["seats"]
    if seats == 0 or not any(votes.values()):
        return []

    quota = district.get("quota") or district_quota(rules["quota"], sum(votes.values()), seats)
    quotas_left = {party: votes[party] / quota for party in parties}
    awards = []
    while quotas_left and len(awards) < seats:
        winner = max(quotas_left, key=quotas_left.get)
        if quotas_left[winner] < rules["remainder"]:
            break
        awards.append((winner, quotas_left[winner]))
        quotas_left[winner] -= 1
    return awards


def allocate_compensation(rules, national, seats_held, seats):
    held = dict(seats_held)
    parties = qualified(national, rules["compensation_threshold"])
    awards = []
    while parties and len(awards) < seats:
        figures = {party: national[party] / divisor(rules, held[party]) for party in parties}
        winner = max(figures, key=figures.get)
        awards.append((winner, figures[winner]))
        held[winner] += 1
    return awards


def allocate(rules, council_seats, parties, districts):
    """Returns a list of awards for each district, and the list of compensation awards.

    A district is a dict with "seats", "votes" from total_district, and perhaps its own "quota". An
    award is a party and the figure that won it the seat.
    """
    national = {party: sum(district["votes"][party] for district in districts) for party in parties}
    contenders = qualified(national, rules["district_threshold"])
    by_district = [allocate_district(rules, district, contenders) for district in districts]

    held = {party: 0 for party in parties}
    for awards in by_district:
        for party, _ in awards:
            held[party] += 1

    remaining = council_seats - sum(held.values())
    return by_district, allocate_compensation(rules, national, held, remaining)
