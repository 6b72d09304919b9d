"""Answers the port in older.stet, by calling the older module in its own terms."""
import seat_count

from stet import OlderAllocation, OlderAward


def total(election):
    by_district = [
        seat_count.total_district(election.parties, district.stations)
        for district in election.districts
    ]
    return [[totals[party] for party in election.parties] for totals in by_district]


def allocate(rules, totals):
    districts = [
        {
            "seats": district.seats,
            "quota": None if district.quota is None else as_float(district.quota.votes),
            "votes": dict(zip(totals.parties, district.votes)),
        }
        for district in totals.districts
    ]
    by_district, compensation = seat_count.allocate(
        float_rules(rules), totals.council_seats, totals.parties, districts
    )

    positions = {party: position for position, party in enumerate(totals.parties)}

    def as_awards(awards):
        return [OlderAward(positions[party], figure) for party, figure in awards]

    return OlderAllocation([as_awards(awards) for awards in by_district], as_awards(compensation))


def float_rules(rules):
    return {
        "district_threshold": as_float(rules.thresholds.district),
        "compensation_threshold": as_float(rules.thresholds.compensation),
        "quota": rules.quota.name,
        "remainder": as_float(rules.remainder),
        "divisors": [as_float(divisor) for divisor in rules.divisors.first],
        "divisor_step": as_float(rules.divisors.step),
        "divisor_power": as_float(rules.divisors.power),
    }


def as_float(fraction):
    """Gives the nearest float, as reading the user's decimal would, so this adds no error of its own."""
    return fraction.top / fraction.bottom
