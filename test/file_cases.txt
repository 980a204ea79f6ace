# Python closes a file, and so writes it out, once no variable has it.
out = open("dry.txt", "w")
out.write("5")
out = None
t = open("dry.txt").read()

out = open("dry.txt", "w")
out.write("5")
del out
t = open("dry.txt").read()

import csv
writer = csv.writer(open("ore.csv", "w"))
writer.writerow([5])
writer = csv.writer(open("wet.txt", "w"))
t = open("ore.csv").read()

def switch():
    global out
    out = open("wet.txt", "w")
out = open("dry.txt", "w")
out.write("5")
if not out:
    out.close()
switch()
t = open("dry.txt").read()

from pathlib import Path
Path("wet.txt").write_text("5")
Path("wet.txt").rename("dry.txt")
t = open("dry.txt").read()

from pathlib import Path
Path("wet.txt").replace("dry.txt")
t = open("dry.txt").read()

from pathlib import Path
Path("new.txt").symlink_to("wet.txt")
Path("wet.txt").write_text("5")
t = len(open("new.txt").read())

import os
os.link("wet.txt", "new.txt")
open("new.txt", "w").write("5")
t = open("wet.txt").read()

import os
os.truncate("dry.txt", 1)
t = open("dry.txt").read()

import os
from pathlib import Path
Path("wet.txt").unlink()
t = os.path.exists("wet.txt")

import vendor
names = ["ore.csv", "wet.txt"]
t = vendor.load_all(names)

import vendor
names = ["wet.txt"]
vendor.same(names)
open("wet.txt", "w").write("5")
t = vendor.load_all(names)

from pathlib import Path
Path.write_text(Path("wet.txt"), "5")
t = open("wet.txt").read()

from pathlib import Path
write = Path("wet.txt").write_text
write("5")
t = open("wet.txt").read()

import gzip
with gzip.open(filename="ore.gz", mode="wt") as out:
    out.write("5")
t = gzip.open("ore.gz", "rt").read()

source = open("ore.csv")
source.buffer.read(2)
t = source.read()

t = bytearray(2)
open("ore.csv", "rb").readinto(t)

import csv
names = ["a"]
with open("ore.csv", "w") as out:
    writer = csv.DictWriter(out, names)
    names.append("b")
    writer.writeheader()
t = open("ore.csv").read()

import glob
found = glob.iglob("n*")
open("new.txt", "w").close()
t = list(found)

from pathlib import Path
found = Path(".").glob("n*")
open("new.txt", "w").close()
t = list(found)

import os
os.makedirs("pit/north")
t = []
for folder, inner, _ in os.walk("pit"):
    inner.clear()
    t.append(folder)

import shutil
shutil.copy("%s.txt".lower() % "wet", "ore.csv")
t = open("ore.csv").read()

import fileinput
lines = fileinput.FileInput("wet.txt")
open("WET.TXT".lower(), "w").write("5")
t = list(lines)

import pickle
out = open("new", "wb")
pickle.dump([5], out)
out = None
t = pickle.load(open("new", "rb"))

from pathlib import Path
Path("pit").mkdir()
Path("pit/a.txt").touch()
Path("pit/A.txt".lower()).unlink()
Path("pit").rmdir()
t = open("ore.csv").read()

# Unknown code uses a file that it's given, however the name is put together.
import configparser
open("june.ini", "w").write("[pit]")
settings = configparser.ConfigParser()
settings.read("{}.ini".format("june"))
t = settings.sections()

import os, sqlite3
os.environ["DATABASE"] = "plant"
name = os.environ["DATABASE"]
sqlite3.connect(name).execute("create table trips(tons)")
t = sqlite3.connect(name).execute("select name from sqlite_master").fetchall()

import zipfile
with zipfile.ZipFile("june.zip", "w") as archive:
    archive.writestr("wet.txt"[:], "5")
zipfile.ZipFile("june.zip").extractall()
t = open("wet.txt").read()
