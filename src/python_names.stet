// The names that are part of Python 3.11: its builtins and its modules.

// For a name in the script. Any with such an ending counts, whether or not it's listed here.
pub fn looks_builtin(name: Str) -> Bool {
  common_builtins.words().has(name)
    or ["Error", "Warning", "__"].any(ending => name.ends_with(ending))
}

// For a name in a formula, where a slip such as `gradeError` has to be refused.
pub fn is_builtin(name: Str) -> Bool {
  [common_builtins, builtins_with_endings, rare_builtins].any(names => names.words().has(name))
}

// Every part of Python that may be traced as a library.
pub const libraries: Text = "{modules} __main__ {rare_builtins}"

const common_builtins = """
  abs aiter all anext any ascii bin bool breakpoint bytearray bytes callable chr classmethod compile
  complex delattr dict dir divmod enumerate eval exec exit filter float format frozenset getattr
  globals hasattr hash help hex id input int isinstance issubclass iter len list locals map max
  memoryview min next object oct open ord pow print property quit range repr reversed round set
  setattr slice sorted staticmethod str sum super tuple type vars zip Ellipsis NotImplemented
  Exception BaseException ExceptionGroup StopIteration SystemExit KeyboardInterrupt GeneratorExit
  """

const builtins_with_endings = """
  ArithmeticError AssertionError AttributeError BlockingIOError BrokenPipeError BufferError
  BytesWarning ChildProcessError ConnectionAbortedError ConnectionError ConnectionRefusedError
  ConnectionResetError DeprecationWarning EOFError EncodingWarning EnvironmentError FileExistsError
  FileNotFoundError FloatingPointError FutureWarning IOError ImportError ImportWarning
  IndentationError IndexError InterruptedError IsADirectoryError KeyError LookupError MemoryError
  ModuleNotFoundError NameError NotADirectoryError NotImplementedError OSError OverflowError
  PendingDeprecationWarning PermissionError ProcessLookupError RecursionError ReferenceError
  ResourceWarning RuntimeError RuntimeWarning SyntaxError SyntaxWarning SystemError TabError
  TimeoutError TypeError UnboundLocalError UnicodeDecodeError UnicodeEncodeError UnicodeError
  UnicodeTranslateError UnicodeWarning UserWarning ValueError Warning WindowsError ZeroDivisionError
  __annotations__ __build_class__ __builtins__ __cached__ __class__ __debug__ __doc__ __file__
  __import__ __loader__ __module__ __name__ __package__ __qualname__ __spec__
  """

// `looks_builtin` misses these, so in a script they're traced as libraries, as any undefined name
// is.
const rare_builtins = "BaseExceptionGroup StopAsyncIteration copyright credits license"

// As `sys.stdlib_module_names` lists them.
const modules = """
  abc aifc antigravity argparse array ast asynchat asyncio asyncore atexit audioop base64 bdb
  binascii bisect builtins bz2 calendar cgi cgitb chunk cmath cmd code codecs codeop collections
  colorsys compileall concurrent configparser contextlib contextvars copy copyreg cProfile crypt csv
  ctypes curses dataclasses datetime dbm decimal difflib dis distutils doctest email encodings
  ensurepip enum errno faulthandler fcntl filecmp fileinput fnmatch fractions ftplib functools gc
  genericpath getopt getpass gettext glob graphlib grp gzip hashlib heapq hmac html http idlelib
  imaplib imghdr imp importlib inspect io ipaddress itertools json keyword lib2to3 linecache locale
  logging lzma mailbox mailcap marshal math mimetypes mmap modulefinder msilib msvcrt
  multiprocessing netrc nis nntplib nt ntpath nturl2path numbers opcode operator optparse os
  ossaudiodev pathlib pdb pickle pickletools pipes pkgutil platform plistlib poplib posix posixpath
  pprint profile pstats pty pwd py_compile pyclbr pydoc pydoc_data pyexpat queue quopri random re
  readline reprlib resource rlcompleter runpy sched secrets select selectors shelve shlex shutil
  signal site smtpd smtplib sndhdr socket socketserver spwd sqlite3 sre_compile sre_constants
  sre_parse ssl stat statistics string stringprep struct subprocess sunau symtable sys sysconfig
  syslog tabnanny tarfile telnetlib tempfile termios textwrap this threading time timeit tkinter
  token tokenize tomllib trace traceback tracemalloc tty turtle turtledemo types typing unicodedata
  unittest urllib uu uuid venv warnings wave weakref webbrowser winreg winsound wsgiref xdrlib xml
  xmlrpc zipapp zipfile zipimport zlib zoneinfo __future__ _abc _aix_support _ast _asyncio _bisect
  _blake2 _bootsubprocess _bz2 _codecs _codecs_cn _codecs_hk _codecs_iso2022 _codecs_jp _codecs_kr
  _codecs_tw _collections _collections_abc _compat_pickle _compression _contextvars _crypt _csv
  _ctypes _curses _curses_panel _datetime _dbm _decimal _elementtree _frozen_importlib
  _frozen_importlib_external _functools _gdbm _hashlib _heapq _imp _io _json _locale _lsprof _lzma
  _markupbase _md5 _msi _multibytecodec _multiprocessing _opcode _operator _osx_support _overlapped
  _pickle _posixshmem _posixsubprocess _py_abc _pydecimal _pyio _queue _random _scproxy _sha1
  _sha256 _sha3 _sha512 _signal _sitebuiltins _socket _sqlite3 _sre _ssl _stat _statistics _string
  _strptime _struct _symtable _thread _threading_local _tkinter _tokenize _tracemalloc _typing _uuid
  _warnings _weakref _weakrefset _winapi _zoneinfo
  """

expect looks_builtin("gradeError") and not is_builtin("gradeError")
expect is_builtin("credits") and not looks_builtin("credits")
expect builtins_with_endings.words().all(name => looks_builtin(name))
