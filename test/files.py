#!/usr/bin/env python3
"""Checks random scripts that write files and read them back, and the files that are listed as inputs.

    files.py [FIRST_SEED COUNT]
"""
import random
import sys

sys.dont_write_bytecode = True
from harness import check_inputs, check_values, in_parallel, seeds, shorten, showing
from random_scripts import Topic, random_figures, random_script

USING_FILES = Topic(
    prelude="""\
import csv, json, os, shutil
from pathlib import Path
def load(name):
    with open(name) as source:
        return source.read()
def save(name, text, mode='w'):
    with open(name, mode) as sink:
        sink.write(text)
folder = '.'
sheets = {'p': 'ore.csv', 'q': 'wet.txt'}
out = open('dry.txt', 'a')""".splitlines(),
    expressions={
        # A file's name, and some text.
        "F": ["'ore.csv'", "'wet.txt'", "'dry.txt'", "'dry.txt'", "f'{folder}/dry.txt'", "'./ore.csv'", "sheets[$K]",
              "os.path.join(folder, 'wet.txt')", "Path(folder) / 'ore.csv'", "'dry' + '.txt'", "'more.csv'"],
        "T": ["load($F)", "open($F).read()", "Path($F).read_text()", "Path($F).open().readline()", "vendor.load($F)",
              "str(list(csv.reader(open($F))))", "open(file=$F, mode='r+').read()", "''.join(open($F))",
              "vendor.load_all([$F])", "load('%s.txt' % 'dry')", "''.join(map(load, [$F, $F]))",
              "Path($F).with_suffix('.txt').read_text()", "str(os.path.getsize($F))", "str(sorted(os.listdir()))"],
        "I": ["sum($T.encode()) % 97"],
    },
    statements=[
        "@I = sum($T.encode()) % 97", "@I = sum($T.encode()) % 97", "@L.append(sum($T.encode()))",
        "@L.append(sum($T.encode()))", "@L.append(len($T))", "save($F, str($I))", "save($F, $T[:9], 'a')",
        "open($F, 'w').write(str($L))", "print($I, file=open($F, mode='a'))", "Path($F).write_text(str($I))",
        "json.dump($L, open($F, 'w'))", "csv.writer(open($F, 'a')).writerow($L)", "vendor.save($F, $I)",
        "out.write(str($I))", "print($L, file=out)", "out.flush()", "out = open($F, 'a')", "sheets[$K] = $F",
        "shutil.copy($F, 'spare.txt'), os.replace('spare.txt', $F)", "Path('spare.txt').write_text(str($I))",
        "Path('spare.txt').rename($F)", "Path('spare.txt').replace($F)", "os.truncate($F, 1)",
    ],
)


def check(seed):
    rng = random.Random(f"files {seed}")
    lines = random_script(rng, USING_FILES)
    counts = []
    for at, name, original in list(random_figures(rng, lines))[:3]:
        short = shorten(lines, at, name)
        with showing(f"seed {seed}, {name}:{at + 1}", "\n".join(lines), "\n".join(short)):
            check_values(original, short, name)
            counts.append(check_inputs(original, short, name))
    return counts


if __name__ == "__main__":
    drawn = seeds(120)
    counts = sum(in_parallel(check, drawn), [])
    readers = sum(map(bool, counts))
    print(f"{len(counts)} figures kept their values, and {readers} came from files, which were listed")
    assert len(drawn) / 2 < readers < len(counts)
