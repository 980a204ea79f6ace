# The test of `a if test else b` runs first.
cache = {}
def fetch(pit):
    cache[pit] = 5
    return True
t = cache.get("north") if fetch("north") else 0

t = {"north": [1]}
rows = found if (found := t.get("north")) else []
rows.append(2)
