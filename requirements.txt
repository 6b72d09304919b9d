# files: legacy/seat_count.py
