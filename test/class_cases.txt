# A class statement can change something just by running.
rates = []
class Base:
    def __init_subclass__(cls):
        rates.append(cls.rate)
class North(Base):
    rate = 2
t = sum(rates)

t = {}
class Base:
    def __init_subclass__(cls, code=0):
        t[cls.__name__] = code
class Middle(Base):
    pass
class North(Middle, code=2):
    pass

t = []
class Registered(type):
    def __init__(cls, name, bases, members):
        t.append(name)
class Base(metaclass=Registered):
    pass
class North(Base):
    pass

t = []
def note(name, bases, members):
    t.append(members["rate"])
class North(metaclass=note):
    rate = 2

t = []
class Column:
    def __set_name__(self, owner, name):
        t.append(name)
column = Column()
t.append("between")
class Shift:
    wet = column

import abc
t = []
class Registered(abc.ABCMeta):
    def __init__(cls, name, bases, members):
        t.append(name)
class North(metaclass=Registered):
    pass

t = []
class Note:
    def __init__(self, name, bases, members):
        t.append(name)
class North(metaclass=Note):
    pass

import enum
t = []
class Grade(enum.Enum):
    low = 1
    high = 2
    def __init__(self, value):
        t.append(value)

t = []
class North:
    for rate in (1, 2):
        t.append(rate)

t = []
def register(kind):
    t.append(kind.rate)
@register
class North:
    rate = 2

# A class leads to its subclasses.
class Base:
    pass
class North(Base):
    rate = 2
t = 0
for kind in Base.__subclasses__():
    t += kind.rate

class Base:
    @classmethod
    def count(cls):
        return 1 + sum(kind.count() for kind in cls.__subclasses__())
class Middle(Base):
    pass
class North(Middle):
    def __len__(self):
        return 0
class Deep(North):
    pass
t = Base.count()

class Base:
    pass
kinds = getattr(Base, "__subclasses__")
class North(Base):
    def rate(self):
        return 2
t = kinds()[0]().rate()

class Base:
    pass
class North(Base):
    rate = 2
t = type.__subclasses__(Base)[0].rate

class Fault(Exception):
    pass
class Wet(Fault):
    pass
t = [kind.__name__ for kind in Fault.__subclasses__()]

class Wet(FloatingPointError):
    pass
t = len(FloatingPointError.__subclasses__())

# A docstring or an annotation can be read.
def dry():
    "Tonnes."
    return 1
t = dry.__doc__

"The report."
t = __doc__

class Pit:
    "A pit."
    @property
    def total(self):
        "Tonnes."
    def add(self):
        "Adds."
t = Pit.__doc__, Pit().__doc__, Pit.total.__doc__, Pit().add.__doc__

class Pit:
    "A pit."
    title = __doc__
t = Pit.title

import functools
def logged(function):
    @functools.wraps(function)
    def wrapper():
        return function()
    return wrapper
@logged
def dry():
    "Tonnes."
t = dry.__doc__

t = []
class Base:
    def __init_subclass__(cls):
        t.append(cls.__doc__)
class North(Base):
    "The north pit."

import inspect
class Base:
    def add(self):
        "Adds."
class North(Base):
    pass
t = inspect.getdoc(North().add)

import pydoc
def dry():
    "Tonnes."
t = "Tonnes" in pydoc.render_doc(dry)

class Pit:
    "A pit."
t = vars(Pit)["__doc__"], getattr(Pit(), "__doc__")

class Shift:
    wet: int
    dry: int = 0
t = list(Shift.__annotations__)

import typing
class Shift:
    wet: int
t = list(typing.get_type_hints(Shift))

wet: int
if True:
    dry: int = 0
t = list(__annotations__)

# A member can matter though nothing seems to name it.
import abc
class Base(abc.ABC):
    size = 3
    @abc.abstractmethod
    def rate(self):
        return 1
class North(Base):
    def rate(self):
        return super().rate()
class South(Base):
    def rate(self):
        return 2
t = North().rate() + South().size

class Base:
    def __rate(self):
        return 1
    def total(self):
        return self.__rate()
class North(Base):
    def __rate(self):
        return 2
t = North().total()

class Pit:
    def __init__(self):
        self.__wet = 1
    def total(self):
        return self.__wet
pit = Pit()
pit._Pit__wet = 2
t = pit.total()

class Pit:
    unit = "t"
    @property
    def total(self):
        return 5
t = "{0.total} {0.unit}".format(Pit())

class Pit:
    rows = []
    @property
    def total(self):
        return 5
match Pit():
    case Pit(total=5, rows=rows):
        rows.append(1)
t = Pit.rows

class Pit:
    def __init__(self):
        self.wet = 0
    @property
    def dry(self):
        return self.wet
    @dry.setter
    def dry(self, value):
        self.wet = value * 2
pit = Pit()
pit.dry = 2
t = pit.wet

import collections
Shift = collections.namedtuple("Shift", "day night")
rows = [1]
shift = Shift(rows, [1, 2])
rows.append(2)
t = shift.count([1, 2])

# A class leads to its bases too.
class Base:
    rate = 1
class North(Base):
    pass
North.__bases__[0].rate = 2
t = Base.rate

class Base:
    def rate():
        return 1
class North(Base):
    def rate():
        return 2
t = [kind.rate() for kind in North.mro()[:2]]

# A class or a function can be changed after it's defined.
class Pit:
    pass
def add(self, wet):
    self.wet = wet
setattr(Pit, "add", add)
pit = Pit()
pit.add(2)
t = pit.wet

class Pit:
    pass
pit = Pit()
Pit.__len__ = lambda self: 3
t = len(pit)

class North:
    rate = 1
class South:
    rate = 2
pit = North()
pit.__class__ = South
t = pit.rate

class Base:
    def rate(self):
        return 1
class North(Base):
    def rate(self):
        return 2
del North.rate
t = North().rate()

def dry(wet=1):
    return wet
dry.__defaults__ = (2,)
t = dry()

def dry(rows=[]):
    return len(rows)
dry.__defaults__[0].append(1)
t = dry.__call__()

import functools
def dry():
    return 1
dry.unit = "t"
@functools.wraps(dry)
def wrapper():
    return 2
t = wrapper.__wrapped__(), wrapper.unit, wrapper.__name__

import vendor
class Pit:
    count = 0
    @classmethod
    def add(cls, n):
        cls.count += n
pit = vendor.same(Pit())
pit.add(2)
t = Pit.count

class Pit:
    def __init__(self):
        super().__setattr__("wet", 2)
t = Pit().wet

import vendor
def dry():
    return 1
dry.rows = []
vendor.same(dry).rows.append(1)
setattr(dry, "unit", "t")
t = dry.rows, dry.unit

# A class's body sees the global if it skips its own assignment.
rate = 2
class Pit:
    if False:
        rate = 3
    tons = rate
t = Pit.tons

# `dataclass` reads the annotations even when it isn't written as a decorator.
from dataclasses import dataclass
class Shift:
    tons: int
Shift = dataclass(Shift)
t = Shift(5).tons
