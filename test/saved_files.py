#!/usr/bin/env python3
"""When a script saves files, those that are listed are just those that Python opens to read, each on its first line."""
import sys

sys.dont_write_bytecode = True
from harness import check_each, filled, inputs_of, run, shorten

START = """\
import os, numpy, pandas, scipy, vendor
from matplotlib import pyplot
from numpy import save
from pathlib import Path
from xml.etree import ElementTree
ore = pandas.DataFrame()"""

# Each call, and what it calls its file.
SAVES = {
    "ore.to_html($to)": "buf", "ore.to_latex($to)": "buf", "ore.to_string($to)": "buf", "ore.to_markdown($to)": "buf",
    "ore.to_feather($to)": "path", "ore.to_orc($to)": "path", "ore.to_stata($to)": "path", "ore.to_parquet($to)": "path",
    "ore.to_xml($to)": "path_or_buffer", "ore.to_hdf($to, key='a', mode='w')": "path_or_buf", "ore.tofile($to)": "file",
    "ore.savefig($to, **{'dpi': 90})": "fname", "pyplot.savefig($to, format='png')": "fname",
    "numpy.savetxt($to, X=[1], fmt='%d')": "fname", "numpy.savez($to, arr=ore)": "file",
    "numpy.savez_compressed($to, arr=1)": "file", "save($to, arr=ore)": "file",
    "scipy.io.savemat($to, mdict=None)": "file_name", "scipy.sparse.save_npz($to, arr=ore)": "file",
    "book = pandas.ExcelWriter($to, engine='openpyxl')": "path", "pandas.DataFrame.to_html(ore, $to)": "buf",
    "keep = ore.to_csv\nkeep($to)": "path_or_buf", "def keep(chart):\n    chart.savefig($to)\nkeep(ore)": "fname",
    "tree = ElementTree.ElementTree(ElementTree.Element('a'))\ntree.write($to)": "file_or_filename",
}
NAMES = ["f'{\"dry\"}.txt'", "'%s.txt' % 'dry'", "Path('.') / 'dry.txt'", "os.path.join('.', 'dry.txt')", "'trips'",
         "'dry.txt'[:]", "['dry.txt', 'wet.txt'][0]"]
MODES = filled("$save", save=[
    "pandas.ExcelWriter('dry.txt', mode=$mode)", "pandas.ExcelWriter('dry.txt', None, None, None, $mode)",
    "ore.to_hdf('dry.txt', 'w', $mode)", "ore.to_markdown('dry.txt', $mode)", "ore.to_markdown(mode=$mode, buf='dry.txt')",
], mode=["'w'", "'xb'", "'a'", "'r+'", "'A'.lower()", "'a' if ore else 'w'"]) + [
    "ore.to_hdf('dry.txt', 'w')", "ore.to_hdf('dry.txt', *['w'])", "pandas.ExcelWriter('dry.txt', **{'mode': 'a'})",
    "ore.to_markdown('dry.txt', *['a'])",
]
READS = [
    "ore.to_xml('dry.txt', stylesheet='wet.txt')", "ore.to_xml('dry.txt', 'dry.txt')", "ore.to_xml(stylesheet='wet.txt')",
    "ore.to_xml(**{'stylesheet': 'wet.txt'})", "ore.to_html('dry.txt')\nvendor.load('dry.txt')",
    "open('dry.txt')\nore.to_html('dry.txt')", "ore.to_html('dry.txt'), vendor.load_all(['dry.txt'])",
    "for use in [pyplot.savefig, vendor.load]:\n    use('dry.txt')",
    "use = ore.to_html\nuse = vendor.Meter().tally\nuse('dry.txt')",
    "class Page(vendor.Meter):\n    def to_html(self, name):\n        self.name = name\n"
    "    to_html = vendor.Meter.tally\nPage().to_html('dry.txt')",
    "import zipfile\ndef pack(archive):\n    archive.write('dry.txt')\npack(zipfile.ZipFile('new', 'x'))",
]


def failure_of(case):
    source, options = case

    # In a `try` that recovers, every statement is kept.
    lines = [*START.splitlines(), "try:", *(f"    {line}" for line in source.splitlines()), "    t = 1", "except OSError:",
             "    t = 2", "pass"]
    original = run(lines, len(lines) - 1, "t")
    if original.values != [1]:
        return f"{source}\n=> the script itself fails"
    read = {file: at + 1 for file, at in sorted(original.files_read, reverse=True)}
    rows = inputs_of(shorten(lines, len(lines) - 1, "t", *options))
    listed = {text: line for kind, line, text in rows if kind == "file"}

    # A call may only be listed where a file is read. ElementTree's are there for their results.
    calls = [text for kind, _, text in rows if kind == "from elsewhere" and not text.startswith("xml.")]
    if listed != read or (calls and not read):
        return f"{source}\n=> it reads {read}, and lists {listed} and {calls}, with {options}"


if __name__ == "__main__":
    plain = [save.replace("$to", f"{given}'dry.txt'") for save, keyword in SAVES.items() for given in ("", f"{keyword}=")]
    spelled = filled("$save", save=["ore.to_html($to)", "pandas.ExcelWriter($to)", "pyplot.savefig($to)"], to=NAMES)
    spelled += ["ore.to_html(*['dry.txt'])", "pyplot.savefig(**dict(fname='dry.txt', dpi=90))",
                "(lambda *given, **style: ore.savefig(*given, **style))('dry.txt', format='png')"]
    read_back = filled("$save", "open('dry.txt')", save=plain[::2])
    vouching = [word for name in ("to_html", "to_xml", "savefig", "savetxt", "ExcelWriter") for word in ("--read-only", name)]
    cases = ([(source, []) for source in plain + spelled + read_back + MODES + READS]
             + [(source, vouching) for source in plain[::2] + spelled + READS])
    check_each(failure_of, cases)
    print(f"{len(cases)} headings listed just the files that are read")
