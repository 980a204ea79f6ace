// What's known about the libraries' functions and methods that save a file. Each is known by the
// last part of its name alone, since a method's object is usually unknown.

pub data Saver {
  names: Str,

  // It saves a table or a workbook, which a script may well read back. So as a method it's traced
  // as writing to its first argument even if no extension is in sight, and none of its names is an
  // input, whatever the mode. The rest only write to what looks like a file's name, as any unknown
  // code may. Otherwise each `savefig(name)` would be kept for every later read.
  exports_data: Bool = false,

  mode_position: Int? = none,  // if it has a mode, with which it may add to its file
  appends_by_default: Bool = false,
  has_own_file: Bool = false,        // so it saves even if it's given no name
  reads_another_file: Bool = false,  // so the only name that it's given may not be the saved one
  reader_name: Str? = none,          // in full, if it's a function that may load what its file had
}

const all: List<Saver> = [
  Saver { names: "to_excel to_parquet to_pickle", exports_data: true },
  Saver { names: "to_csv", exports_data: true, mode_position: 8 },
  Saver { names: "to_json", exports_data: true, mode_position: 12 },
  Saver { names: "save", exports_data: true, has_own_file: true },
  Saver { names: "to_feather to_html to_latex to_orc to_stata to_string tofile" },
  Saver { names: "savefig savetxt savez savez_compressed savemat save_npz" },
  Saver { names: "to_markdown", mode_position: 1 },
  Saver { names: "to_hdf", mode_position: 2, appends_by_default: true },
  Saver { names: "to_xml", reads_another_file: true },  // That's its stylesheet.
  Saver { names: "ExcelWriter", mode_position: 4, reader_name: "pandas.ExcelWriter" },
]

const by_name: Map<Text, Saver> =
  Map.of_pairs(all.flat_map(saver => saver.names.words().map(name => ("{name}", saver))))

pub fn named(name: Str) -> Saver? { by_name.get(name) }
pub fn exports_data(name: Str) -> Bool { named(name) is some(saver) and saver.exports_data }

pub const reader_names: Text = all.filter_map(saver => saver.reader_name).join(" ")

// What they call their first argument.
pub const target_keywords: List<Text> = [
  "path", "path_or_buf", "path_or_buffer", "buf", "excel_writer", "file", "filename", "file_name",
  "fname", "fp",
]

// A method that's called through one of these takes its object first, and then its file.
pub fn is_class(name: Str) -> Bool {
  name is "pandas.DataFrame" | "pandas.Series" | "numpy.ndarray" | "matplotlib.figure.Figure"
}
