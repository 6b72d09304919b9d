"""Answers the port in older.stet, by calling the older module in its own terms."""
import seat_count


def total(election):
    return [
        list(seat_count.total_district(election.parties, district.stations).values())
        for district in election.districts
    ]
