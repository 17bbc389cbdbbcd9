# files: legacy/summarizer.py
