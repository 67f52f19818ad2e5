# files: legacy/boarding.py
