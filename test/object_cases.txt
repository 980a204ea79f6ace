# The test of `a if test else b` runs first.
cache = {}
def fetch(pit):
    cache[pit] = 5
    return True
t = cache.get("north") if fetch("north") else 0

t = {"north": [1]}
rows = found if (found := t.get("north")) else []
rows.append(2)

# A list that unknown code has had is still extended by `+=`, and shares its items with a sum.
import vendor
def dry(wet):
    return wet * 2
t = vendor.same([])
t += (dry(wet) for wet in [1, 2])

import vendor
trips = []
rows = vendor.same([]) + [trips]
trips.append(1)
t = len(rows[0])

# A key may be a class's name.
class North:
    None
tons = {}
for pit in ["South", North.__name__]:
    tons[pit] = 5
t = tons.get("North")

# A keyword doesn't go to a parameter that's before the `/`.
def count(seen=[], /, **others):
    seen.append(1)
    return len(seen)
count(seen=2)
t = count()

# A named slice gives a list, and not an item.
WEEK = slice(0, 3)
daily = [5, 9, 7, 1]
week = daily[WEEK]
week.remove(max(week))
t = sum(week)
