hours
12
11.5
