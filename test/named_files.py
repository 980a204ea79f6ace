#!/usr/bin/env python3
"""When unknown code opens a file whose name it's given, the heading has to name the file or the call.

The file has no extension, and Python says on which line it's opened.
"""
import re
import sys

sys.dont_write_bytecode = True
from harness import check_each, filled, inputs_of, is_listed, rerun, shorten, table

START = """\
import configparser, fileinput, functools, io, json, os, pathlib, sys, numpy, pandas, scipy, vendor
from pandas import read_stata
sys.argv[1:] = ['trips']
meter = vendor.Meter()
parser = configparser.ConfigParser()"""
NAMES = ["'trips'", "b'trips'", "sys.argv[1]", "'trips,ore'.split(',')[0]", "json.loads('[\"trips\"]')[0]",
         "pathlib.Path('.') / 'trips'", "f'{\"tri\"}ps'"]

# Each statement, and the last part of the name of the call that opens the file.
READS = {
    "t = vendor.load($name)": "load",
    "t = vendor.load_all([$name])": "load_all",
    "t = meter.tally($name)": "tally",
    "t = meter.tally(name=$name)": "tally",
    "tally = meter.tally\nt = tally($name)": "tally",
    "class Belt(vendor.Meter):\n    None\nt = Belt().tally($name)": "tally",
    "t = list(map(vendor.load, [$name]))": "load",
    "t = list(map(meter.tally, [$name]))": "tally",
    "t = list(filter(meter.tally, [$name]))": "tally",
    "t = max([$name], key=meter.tally)": "tally",
    "t = [$name]\nt.sort(key=meter.tally)": "tally",
    "t = functools.partial(meter.tally, $name)()": "partial",
    "t = 0\ntry:\n    vendor.load($name)\n    t = 1\nexcept OSError:\n    None": "load",
    "t = parser.read($name)": "read",
    "t = list(map(parser.read, [$name]))": "read",
    "t = list(fileinput.input([$name]))": "input",
    "t = len(io.open_code(os.fsdecode($name)).read())": "open_code",
    "t = pathlib.Path.read_text(pathlib.Path(os.fsdecode($name)))": "read_text",
    "t = pandas.read_excel($name)": "read_excel",
    "t = read_stata($name)": "read_stata",
    "t = list(map(read_stata, [$name]))": "read_stata",
    "t = pandas.HDFStore($name)": "HDFStore",
    "t = numpy.memmap($name)": "memmap",
    "t = numpy.fromregex($name)": "fromregex",
    "t = numpy.DataSource().open($name)": "open",
    "t = scipy.io.loadmat($name)": "loadmat",
    "t = scipy.io.whosmat($name)": "whosmat",
    "name = $name\nt = eval('open(name).read()')": "eval",
    "name = $name\nexec('t = open(name).read()')\nt = t": "exec",
}


def failure_of(case):
    source, call, options = case
    lines = source.splitlines() + ["pass"]
    short = shorten(lines, len(lines) - 1, "t", *options)
    heading = [line[2:] for line in short if line.startswith("#")] + [""]
    calls_title = "Unknown calls, assumed to change what they receive"
    rows = inputs_of(short) + (table(heading, calls_title) if f"{calls_title}:" in heading else [])
    opened_on = [int(re.search(r"  # line (\d+)", short[at])[1])
                 for file, at in rerun(short, "t").files_read if file == "trips"]
    for line in opened_on:
        files = [text for kind, _, text in rows if kind == "file"]
        names_file = is_listed("trips", files) or f"(a name worked out for line {line})" in files
        names_call = any(at == line and re.search(rf"\b{call}\b", text) for _, at, text in rows)
        if not (names_file or names_call):
            return "\n".join([*short, f"=> {call} isn't named, with {options}"])
    return None if opened_on else "\n".join([*short, "=> the file isn't opened"])


if __name__ == "__main__":
    cases = [(source, call, options) for read, call in READS.items() for source in filled(START, read, name=NAMES)
             for options in ([], ["--read-only", call])]
    check_each(failure_of, cases)
    print(f"{len(cases)} headings named the file or the call")
