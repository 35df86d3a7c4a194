# files: legacy/voices.py
