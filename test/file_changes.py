#!/usr/bin/env python3
"""Checks that the warning gives just the lines on which Python sees a file being changed."""
import sys

sys.dont_write_bytecode = True
from harness import check_each, filled, run, shorten, warned_lines

START = """\
import argparse, bz2, codecs, csv, fileinput, functools, gzip, io, json, logging, lzma, os, pickle, shutil, sqlite3
import subprocess, sys, tarfile, tempfile, vendor, zipfile
from pathlib import Path
from xml.etree import ElementTree
NAME = 'wet.txt'"""

OPENINGS = filled("$open", open=[
    "open(NAME, $mode)", "open(file=NAME, mode=$mode)", "mode = $mode\nio.open(NAME, mode)", "io.FileIO(NAME, $mode)",
    "codecs.open(NAME, $mode)", "Path(NAME).open($mode)", "vendor.same(Path(NAME)).open(mode=$mode)",
    "Path.open(Path(NAME), $mode)", "functools.partial(open, mode=$mode)(NAME)",
], mode=["'r'", "'br'", "'w'", "'ab'", "'r+'"]) + filled("$open(NAME$mode)", open=[
    "gzip.open", "gzip.GzipFile", "bz2.open", "bz2.BZ2File", "lzma.open", "lzma.LZMAFile",
], mode=["", ", 'rb'", ", 'wb'", ", mode='a'"])

ARCHIVES = filled("$make", "$use", make=[
    "with zipfile.ZipFile('a', 'w') as made:\n    made.write(NAME)\narchive = zipfile.ZipFile('a')",
    "with tarfile.open('a', 'w:xz') as made:\n    made.add(NAME)\narchive = tarfile.open('a', 'r:xz')",
], use=["archive.extractall()", "archive.extract(NAME)", "archive.close()"])

PATHS = filled("path = $path", "path.$call", path=[
    "Path(NAME)", "Path('.') / NAME", "Path.cwd() / NAME", "vendor.same(Path(NAME))", "next(Path().glob('wet*'))",
], call=["write_text('5')", "write_bytes(b'5')", "unlink()", "rename('old')", "replace(target='a.txt')",
         "with_name('a').touch()", "with_name('a').symlink_to(NAME)", "read_text()", "exists()",
         "with_name('a').mkdir()", "name.replace('w', 'd')"])

OTHERS = [
    "os.remove(NAME)", "os.unlink(path=NAME)", "os.truncate(NAME, 0)", "os.mkdir('a')\nos.rmdir('a')",
    *filled("$move(NAME, 'a')", move=["os.rename", "os.renames", "os.replace", "os.link", "os.symlink", "shutil.copy",
                                      "shutil.copy2", "shutil.copyfile", "shutil.move"]),
    "os.makedirs('a')\nshutil.copy(NAME, 'a')\nshutil.copytree('a', 'b')\nshutil.rmtree('a')",
    "shutil.make_archive('a', 'tar')\nshutil.unpack_archive('a.tar')", "open('new', 'x')", "open(NAME, 'W'.lower())",
    "open(*[NAME, 'w'])", "open(NAME, **{'mode': 'w'})", "os.open(NAME, os.O_WRONLY | os.O_TRUNC)",
    "os.open(NAME, os.O_RDONLY)", "tempfile.mkstemp(dir='.')", "tempfile.NamedTemporaryFile(dir='.', delete=False)",
    *filled("list(fileinput.$read(NAME$more))", read=["input", "FileInput"],
            more=["", ", True", ", inplace=1", ", inplace=False", ", **{'inplace': True}", ", encoding='ascii'"]),
    "logging.FileHandler(NAME)", "logging.basicConfig(filename=NAME)", "logging.basicConfig(level=10)",
    *filled("parser = argparse.ArgumentParser()", "parser.add_argument('a', type=argparse.FileType($mode))",
            "parser.parse_args([NAME])", mode=["", "'r'", "'w'"]),
    "tree = ElementTree.ElementTree(ElementTree.Element('a'))\ntree.write(NAME)",

    # The function is reached in another way.
    "from os import remove as drop\ndrop(NAME)", "list(map(os.remove, [NAME]))", "list(map(Path.unlink, [Path(NAME)]))",
    "functools.partial(os.remove, NAME)()", "drop = lambda: os.remove(NAME)\ndrop()",
    "def drop(name):\n    os.remove(name)\ndrop(NAME)\ndrop('dry.txt')", "drop = Path(NAME).unlink\ndrop()",
    "drop = vendor.same(Path(NAME)).unlink\ndrop()", "def remove(name):\n    return name\nremove(NAME)",

    # Only the opening counts.
    *filled("out = open(NAME, 'w')", "$write", write=[
        "out.write('5')", "print(5, file=out)", "json.dump(5, out)", "csv.writer(out).writerow('a')", "out.truncate()",
        "shutil.copyfileobj(io.StringIO('5'), out)\nout.write('5')"]),

    # Nor does what a library, a database or another program does.
    "os.system('true')", "subprocess.run(['rm', NAME])", "sqlite3.connect('a.db').execute('create table a(b)')",
    "vendor.load(NAME)", "os.chdir('.')", "shutil.which('sh')", "shutil.disk_usage('.')", "[NAME].remove(NAME)",
]


def failure_of(source):
    # In a `try` that recovers, every statement is kept.
    lines = [*START.splitlines(), "try:", *(f"    {line}" for line in source.splitlines()), "    t = 1", "except OSError:",
             "    t = 2", "pass"]
    at = len(lines) - 1
    original = run(lines, at, "t")
    changed, warned = sorted(each + 1 for each in original.changers), warned_lines(shorten(lines, at, "t"))
    if original.values != [1]:
        return f"{source}\n=> the script itself fails"
    if warned != changed:
        return f"{source}\n=> lines {changed} change files, and the warning gives {warned}"


if __name__ == "__main__":
    sources = OPENINGS + ARCHIVES + PATHS + OTHERS
    check_each(failure_of, sources)
    print(f"{len(sources)} headings gave just the lines that change files")
