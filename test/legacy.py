#!/usr/bin/env python3
"""Tests the older module by itself, on counts that are far from any tie."""
import pathlib
import sys
import unittest

sys.dont_write_bytecode = True
sys.path.insert(0, str(pathlib.Path(__file__).resolve().parent.parent / "legacy"))
import seat_count

RULES = {
    "district_threshold": 0.05,
    "compensation_threshold": 0.05,
    "quota": "hare",
    "remainder": 0.75,
    "divisors": [1.0],
    "divisor_step": 1.0,
    "divisor_power": 0.9,
}


class SeatCount(unittest.TestCase):
    def test_stations_are_added_up(self):
        totals = seat_count.total_district("ABC", [{"A": 5, "B": 1}, {"A": 2}])
        self.assertEqual(totals, {"A": 7, "B": 1, "C": 0})

    def test_quotas(self):
        formulas = ["hare", "hagenbach_bischoff", "droop"]
        self.assertEqual([seat_count.district_quota(f, 102, 3) for f in formulas], [34, 25.5, 26])

    def test_divisors_go_on_by_the_step(self):
        rules = {"divisors": [1.4, 3.0], "divisor_step": 2.0, "divisor_power": 1.0}
        self.assertEqual([seat_count.divisor(rules, held) for held in range(4)], [1.4, 3, 5, 7])

    def test_both_rounds(self):
        district = {"seats": 4, "votes": {"A": 450, "B": 340, "C": 170, "D": 40}}
        [awards], compensation = seat_count.allocate(RULES, 6, "ABCD", [district])
        self.assertEqual([party for party, _ in awards], ["A", "B", "A"])
        self.assertEqual([party for party, _ in compensation], ["B", "C", "A"])


unittest.main()
