# The old module needs no packages.
# files: python/steady.py
