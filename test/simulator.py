"""A plain version of the invented machine, for model.py. It knows a program only from its text."""
import math
from collections import namedtuple
from types import SimpleNamespace

Field = namedtuple("Field", "name alignment size offset fixed")
Record = namedtuple("Record", "name fields size part_limit")
Array = namedtuple("Array", "name record base end")

# `touched` has the offsets of the bytes in the field.
Use = namedtuple("Use", "array index record field touched")

PAGE = 4096
WORD = 1 << 64


def round_up(n, step):
    return -(-n // step) * step


class Generator:
    """xoshiro256**, seeded by SplitMix64, with Lemire's method for a range."""

    def __init__(self, seed):
        self.state = []
        for n in range(1, 5):
            z = (seed + n * 0x9E3779B97F4A7C15) % WORD
            z = (z ^ z >> 30) * 0xBF58476D1CE4E5B9 % WORD
            z = (z ^ z >> 27) * 0x94D049BB133111EB % WORD
            self.state.append(z ^ z >> 31)

    def next(self):
        def rotate(x, bits):
            return (x << bits | x >> 64 - bits) % WORD

        a, b, c, d = self.state
        self.state = [a ^ d ^ b, b ^ c ^ a, (b << 17) % WORD ^ c ^ a, rotate(d ^ b, 45)]
        return rotate(b * 5 % WORD, 7) * 9 % WORD

    def below(self, bound):
        while True:
            choice, rest = divmod(self.next() * bound, WORD)
            if rest >= WORD % bound:
                return choice


def shape_of(type_name):
    scalar, _, length = type_name.rstrip("]").partition("[")
    alignment = int(scalar[1:]) // 8
    return alignment, alignment * int(length or 1)


def record_of(name, declarations, mark=()):
    part_limit = None if not mark else int(mark[1]) if mark[1:] else math.inf
    fields, end = [], 0
    for type_name, field_name, *fixed in declarations:
        alignment, size = shape_of(type_name)
        fields.append(Field(field_name, alignment, size, round_up(end, alignment), bool(fixed)))
        end = fields[-1].offset + size
    return Record(name, fields, round_up(end, max(field.alignment for field in fields)), part_limit)


def read_block(lines):
    """Returns (words, inner block) for each statement up to an `end`."""
    block = []
    for words in lines:
        if words == ["end"]:
            break
        block.append((words, read_block(lines) if words[0] in ("record", "for", "chance") else []))
    return block


class Run:
    """Runs a program that has no mistakes or faults, and keeps its records and its whole trace."""

    def __init__(self, source, seed):
        self.records, self.arrays, self.uses = {}, [], []
        self.generator = Generator(seed)
        self.names = {"sizeof": lambda record: record.size_of_record}
        self.execute(read_block(filter(None, (line.split() for line in source.splitlines()))))

    def value(self, words):
        # A sum is written as it would be in Python.
        return eval(" ".join(words), self.names)

    def execute(self, block):
        for (keyword, first, *rest), inner in block:
            if keyword == "record":
                record = self.records[first] = record_of(first, [words for words, _ in inner], rest)
                offsets = {field.name: field.offset for field in record.fields}
                self.names[first] = SimpleNamespace(size_of_record=record.size, **offsets)
            elif keyword == "array":
                record = self.records[rest[0]]
                base = self.names[first] = round_up(self.arrays[-1].end if self.arrays else 0, PAGE) + PAGE
                self.arrays.append(Array(first, record, base, base + int(rest[1]) * record.size))
            elif keyword == "set":
                self.names[first] = self.value(rest)
            elif keyword == "random":
                self.names[first] = self.generator.below(self.value(rest))
            elif keyword == "for":
                count = self.value(rest)
                for self.names[first] in range(count):
                    self.execute(inner)
                self.names[first] = count
            elif keyword == "chance":
                times, out_of = map(int, first.split("/"))
                if self.generator.below(out_of) < times:
                    self.execute(inner)
            else:
                self.access(self.value(rest), shape_of(first)[1])

    def access(self, address, size):
        [array] = [a for a in self.arrays if a.base <= address and address + size <= a.end]
        touched = {}
        for byte in range(address, address + size):
            index, offset = divmod(byte - array.base, array.record.size)
            for field in array.record.fields:
                if 0 <= offset - field.offset < field.size:
                    touched.setdefault((index, field.name), []).append(offset - field.offset)
        for (index, field), offsets in touched.items():
            self.uses.append(Use(array.name, index, array.record.name, field, offsets))
