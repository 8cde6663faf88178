#!/usr/bin/env python3
"""Has GCC compile and run random functions, before and after the built program rewrites them.

Each line of a function has one access, through a chain of pointers, in any of the ways that a
decompiler or a person might spell it. Both programs have to print the same values, types' sizes and
contents of memory. Only offsets are written in hex, so a line still has one just if it's reported.
"""
import collections
import random
import re
import subprocess
import sys

import helpers

Scalar = collections.namedtuple("Scalar", "name size")
Pointer = collections.namedtuple("Pointer", "to qualifier")  # To a record's number, or to a Scalar
Array = collections.namedtuple("Array", "element count")
Record = collections.namedtuple("Record", "keyword members size alignment")
Member = collections.namedtuple("Member", "name type offset qualifier")

INTEGERS = {
    1: ["char", "signed char", "unsigned char", "_BYTE", "byte", "__int8"],
    2: ["short", "unsigned short", "_WORD", "ushort", "unsigned __int16"],
    4: ["int", "unsigned", "_DWORD", "uint", "undefined4", "enum color"],
    8: ["long", "unsigned long", "__int64", "_QWORD", "ulonglong"],
}
SCALARS = [Scalar(name, size) for size, names in INTEGERS.items() for name in names]
SCALARS += [Scalar("float", 4), Scalar("double", 8)] * 2
BUILT_IN = """
#define __int8 char
#define __int16 short
#define __int64 long long
#define __fastcall
typedef unsigned char _BYTE, byte; typedef unsigned short _WORD, ushort;
typedef unsigned _DWORD, uint, undefined4; typedef unsigned long long _QWORD, ulonglong;
typedef unsigned UNKNOWN; typedef float UNKNOWN_FLOAT;
int printf(const char *, ...);
"""
RECORDS, SPAN = 4, 1 << 20

# Each of these is 0, 1 or 2, and those that are unsigned would wrap below 0.
INDEXES = [
    "i", "k", "(long)k", "(ulonglong)k", "u", "(long)u", "(long)f", "(long)g", "(long)(f * 2 - 1)", "(long)one",
    "(k & 1)", "(unsigned char)(k + 256)", "small[k]", "*small", "(long)k * i", "(long)(k + 4294967295u)", "TWO",
    "(long)(one + 1)", "sizeof(short)",
]
PARAMETERS = "int i, unsigned k, UNKNOWN u, float f, UNKNOWN_FLOAT g, char *one, unsigned small[]"
ARGUMENTS = "2, 1, 2, 1.5, 1.5, (char *)1, (unsigned[]){ 1, 2 }"

READS = ["show(@);", "show(sizeof@ + -@);", "show(@ < 0);", "show(1.0/@);", "if (!i);else@; // *(int *)a0"]
WRITES = ["@ = 77;", "@++;", "show(--(@));", "show(@ += 3);", "show((long)&@);", "for (int j = 0; j < 2; j++)@-= 1;"]
WRITES += ["@ /= 3;", "@ *= f;", "@ -= g;", "show(@ = -1);", "show(!(@ -= 5));"]


def measure(of):
    if isinstance(of, Array):
        size, alignment = measure(of.element)
        return size * of.count, alignment
    if isinstance(of, Record):
        return of.size, of.alignment
    return (8, 8) if isinstance(of, Pointer) else (of.size, of.size)


def draw_record(rng, keyword, depth=0, in_union=False):
    members, end, alignment = [], 0, 1
    in_union |= keyword == "union"
    for number in range(rng.randint(2, 5 - depth)):
        roll, of = rng.random(), rng.choice(SCALARS)
        if roll < 0.35 and not in_union:  # So that no store spoils a pointer
            of = Pointer(rng.choice([rng.randrange(RECORDS)] * 3 + [of]), rng.choice(["", "", "const"]))
        elif roll > 0.8 and depth < 2:
            of = draw_record(rng, rng.choice(["struct", "union"]), depth + 1, in_union)
        while rng.random() < 0.3 and measure(of)[0] < 200:
            of = Array(of, rng.randint(3, 4))
        size, needed = measure(of)
        offset = 0 if keyword == "union" else -(-end // needed) * needed
        members.append(Member(f"m{number}", of, offset, rng.choice([""] * 6 + ["const", "volatile"])))
        end, alignment = max(end, offset + size), max(alignment, needed)
    return Record(keyword, members, -(-end // alignment) * alignment, alignment)


def pointee_name(pointer):
    return pointer.to.name if isinstance(pointer.to, Scalar) else f"struct r{pointer.to}"


def body(record):
    text = ""
    for name, of, _, qualifier in record.members:
        while isinstance(of, Array):
            name, of = f"{name}[{of.count}]", of.element
        if isinstance(of, Pointer):
            text += f"{of.qualifier} {pointee_name(of)} *{qualifier} {name}; "
        else:
            text += f"{qualifier} {of.keyword + body(of) if isinstance(of, Record) else of.name} {name}; "
    return f" {{ {text}}}"


def pointers_in(of, at):
    if isinstance(of, Pointer):
        yield at, of
    elif isinstance(of, Array):
        for n in range(of.count):
            yield from pointers_in(of.element, at + n * measure(of.element)[0])
    elif isinstance(of, Record):
        for member in of.members:
            yield from pointers_in(member.type, at + member.offset)


class Function:
    """Its parameters are a0 to a3, which each point to the record of that number."""

    def __init__(self, rng, records):
        self.rng, self.records, self.mistypes = rng, records, False
        self.steps, self.parameters = [], []
        for n, record in enumerate(records):
            mark = f"a{n} /* points to struct r{n} */"
            parameter, step = rng.choice([
                (f"struct r{n} *a{n}", None),
                (f"const struct r{n} *const a{n}", None),
                (f"__int64 {mark}", 0),
                (f"byte *{mark}", 1),
                (f"uint *{mark}", 4),
            ])
            self.parameters.append(parameter)
            self.steps.append(step)

    def index(self, depth):
        if depth < 2 and self.rng.random() < 0.2:
            return f"({self.access(depth + 1, integer=True)[0]} & 1)"
        return self.rng.choice(INDEXES)

    def field(self, of, depth):
        """Picks a scalar or a pointer, and returns it with its offset's constant and terms."""
        rng, offset, terms = self.rng, 0, []
        while not isinstance(of, (Scalar, Pointer)):
            if isinstance(of, Record):
                member = rng.choice(of.members)
                of, offset = member.type, offset + member.offset
                continue
            count, of, roll = of.count, of.element, rng.random()
            stride = measure(of)[0]
            if roll < 0.4:
                offset += stride * rng.randrange(count)
            elif roll < 0.6:
                terms.append((-stride, self.index(depth)))
                offset += 2 * stride
            else:
                terms.append((stride, self.index(depth)))
        return of, offset, terms

    def spell(self, base, step, name, width, offset, terms):
        """`step` is how many bytes C steps the base by: 0 for an integer, or None if it needs a cast."""
        rng = self.rng

        def total(unit):
            parts = [rng.choice([f"{n // unit}L * {x}", f"{x} * {n // unit}LL"]) for n, x in terms]
            parts.append(hex(offset // unit))
            rng.shuffle(parts)
            return " + ".join(parts)

        start = base if step in (0, 1) else rng.choice(["(char *)", "(long)", "(_BYTE *)", "(_QWORD)"]) + base
        forms = [f"*({name} *)({start} + {total(1)})", f"*({name}*)({total(1)} + {start})"]
        forms.append(f"*({name} *)(&((char *){base})[{total(1)}] + 0x0)")
        if offset % width == 0 and all(stride % width == 0 for stride, _ in terms):
            forms += [f"*(({name} *){base} + {total(width)})", f"(({name} *){base})[{total(width)}]"]
            if step == width and name == ("byte" if step == 1 else "uint"):
                forms += [f"{base}[{total(width)}]"] * 5
        return rng.choice(forms)

    def access(self, depth=0, integer=False):
        """Returns an access, and whether it can be written to."""
        rng = self.rng
        n = rng.randrange(RECORDS)
        base, step, of = f"a{n}", self.steps[n], self.records[n]
        for hops in range(5):
            of, offset, terms = self.field(of, depth)
            if isinstance(of, Scalar) or hops == 4 or rng.random() < 0.1:
                break
            name = rng.choice(["long", "_QWORD", "char *"] if self.mistypes else ["void *", pointee_name(of) + " *"])
            base, step = self.spell(base, step, name, 8, offset, terms), 0 if "*" not in name else None
            of = Array(of.to, 4) if isinstance(of.to, Scalar) else self.records[of.to]
        width = measure(of)[0]
        if width > 1 and rng.random() < 0.1:
            width, offset = width // 2, offset + rng.choice([0, width // 2])
        own = [of.name] * 3 if isinstance(of, Scalar) and of.size == width and not integer else []
        name = rng.choice(INTEGERS[width] + own + ["uint"] * (width == 4))
        name = rng.choice([name] * 20 + [f"volatile {name}"])
        return self.spell(base, step, name, width, offset, terms), isinstance(of, Scalar)

    def line(self):
        """Returns the pieces of a line that are around an access, and the access."""
        self.mistypes = self.rng.random() < 0.4
        text, is_writable = self.access()
        statement = self.rng.choice(READS + WRITES * is_writable)
        if text.startswith("*"):
            statement = statement.replace("/@", "/ @").replace("@++", "(@)++")
        elif text.startswith("a"):
            statement = re.sub(r"(\w)@", r"\1 @", statement)
        if self.rng.random() < 0.1:
            statement = "{ unsigned i = 2; long u = 1; " + statement.partition("//")[0] + "}"
        return (statement + " // mistyped" * self.mistypes).split("@"), text


def compiled_output(header, source, start):
    with open("program.c", "w") as file:
        file.write(BUILT_IN + header + start[0] + source + start[1])
    strict = ["-Werror=discarded-qualifiers", "-Werror=int-conversion", "-fno-strict-aliasing", "-fwrapv"]
    built = subprocess.run(["gcc", *strict, "-no-pie", "program.c", "-o", "program"], text=True, capture_output=True)
    assert built.returncode == 0, re.findall(r".*error.*\n.*\n", built.stderr)[:3]
    return subprocess.run(["./program"], text=True, capture_output=True, check=True).stdout.splitlines()


def harness(records, functions):
    """Memory has one of each record and a row of scalars. It's mapped at the same place in both runs."""
    before = f"""
        void *mmap(void *, unsigned long, int, int, int, long);
        static unsigned char *memory;
        #define show(x) printf("%La\\n", (long double)(x))
        static void show_memory(void) {{
          unsigned long sum = 0;
          for (int r = 0; r <= {RECORDS}; r++)
            for (int at = 0; at < {max(record.size for record in records) + 32}; at++) sum = sum * 31 + memory[r * {SPAN} + at];
          printf("%lu\\n", sum);
        }}
        """
    after = f"""
        int main(void) {{
          memory = mmap((void *)(1L << 33), {(RECORDS + 1) * SPAN}, 3, 0x32, -1, 0);
          for (unsigned at = 0; at < {(RECORDS + 1) * SPAN}; at++) memory[at] = at * 2654435761u >> 24;
        """
    for n, record in enumerate(records):
        for at, pointer in pointers_in(record, n * SPAN):
            after += f"*(void **)(memory + {at}) = memory + {SPAN * (RECORDS if isinstance(pointer.to, Scalar) else pointer.to)};"
    for number, function in enumerate(functions):
        bases = [f"({'long' if step == 0 else 'void *'})(memory + {n * SPAN})" for n, step in enumerate(function.steps)]
        after += f"f{number}({', '.join(bases)}, {ARGUMENTS}); show_memory();"
    return before, after + "}"


def check(seed):
    rng = random.Random(seed)
    records = [draw_record(rng, "struct") for _ in range(RECORDS)]
    header = "enum color { RED, GREEN };\n" + "".join(f"struct r{n}{body(each)};\n" for n, each in enumerate(records))
    functions = [Function(rng, records) for _ in range(8)]
    lines = [(["#define TWO 2"], "")]
    for number, function in enumerate(functions):
        lines.append(([f"void __fastcall f{number}({', '.join(function.parameters)}, {PARAMETERS}) {{"], ""))
        lines += [function.line() for _ in range(30)] + [(["}"], "")]
    source = "".join(access.join(around) + "\n" for around, access in lines)
    rewritten, reported = helpers.rewrite(header, source)
    for number, ((around, access), line) in enumerate(zip(lines, rewritten.splitlines(), strict=True), 1):
        context = f"seed {seed}, line {number}:\n{header}{access}\n{line}"
        assert re.fullmatch(".+".join(map(re.escape, around)), line), context
        # A pointer that's loaded as another type may be read as an integer field, and so be no base.
        may_lack_base = "// mistyped" in line
        assert ("0x" in line) == (number in reported) or ("0x" in line and may_lack_base), context
    start = harness(records, functions)
    before, after = compiled_output(header, source, start), compiled_output(header, rewritten, start)
    assert before == after, f"seed {seed}: the output differs at line {[a == b for a, b in zip(before, after)].index(False)}"
    return 8 * 30 - len(reported), len(reported)


def main():
    helpers.require_gcc()
    seeds = int(sys.argv[1]) if len(sys.argv) > 1 else 20
    replaced, left = map(sum, zip(*map(check, range(seeds))))
    assert replaced > 2 * left > 0, f"{replaced} lines were rewritten in full, and {left} weren't"
    print(f"{replaced} lines were rewritten in full, {left} were reported, and all did the same")


main()
