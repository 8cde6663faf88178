#!/usr/bin/env python3
"""Has GCC confirm the address and the size of every path that the built program prints.

The records are random, with unions, anonymous members, bit-fields and packing, which pragmas and
headers set. So are the accesses, with casts, scaled pointers, shifts and indexes that aren't linear.
Each reading becomes a static assertion that it equals the access as it was written, for several
values of its indexes.

GCC also says which bytes each member has, so that none is missed and padding is called padding,
what arithmetic on constants comes to, and which types are the same. Paths whose indexes have
every integer type are compiled and run.
"""
import collections
import os
import random
import re
import struct
import subprocess
import sys

import helpers

SCALARS = ["char", "short", "int", "long", "long long", "float", "double", "long double", "void *"]
BUILT_IN = "_Bool size_t ptrdiff_t intptr_t uintptr_t".split() + [
    f"{sign}int{bits}_t" for sign in ("", "u") for bits in (8, 16, 32, 64)
]
PREAMBLE = "#include <stddef.h>\n#include <stdint.h>\nenum color { RED, GREEN = 70000 };\n"
BIT_TYPES = [("unsigned char", 8), ("short", 16), ("unsigned", 32), ("long long", 64)]
# No unsigned short, since products of its values would overflow an int, which C leaves undefined.
INTEGERS = ["_Bool", "signed char", "unsigned char", "short", "int", "long", "long long"]
STRIDES = [0, 0, 0, 1, 2, 4, 8, 12, 16, 24, 32, -4, -8]
TARGETS = {"x86-64": 64, "i386": 32}

# Indexes that mention the base.
FROM_BASE = [
    "*(short *)p",
    "*(short *)(p + 2)",
    "*(short *)(2*i + p - 1)",
    "*(short *)((int *)(p + 1) - 1)",
    "*(short *)((long)p + 3)",
    "(short)(long)(p - 2)",
]
INDEX_VALUES = [(0, 0, 0), (1, 0, 2), (0, 1, -1), (-6, 2, 1), (7, -3, 5)]

ATTRIBUTES = ["packed", "packed", "aligned", "unused", *(f"aligned({n})" for n in (1, 2, 4, 8, 16))]
FUNCTION_WORDS = "_Noreturn inline __inline __inline__ __extension__".split()
VARIABLE_WORDS = "_Thread_local __thread _Atomic _Complex _Alignas(16) const".split()
COMMENTS = ["// \\\n char ghost;\n", "// \\ \n char ghost;\n", "// \\ a\n", "/*\n#pragma pack(1)\n*/", "/* }; \\\n */"]

# GCC is given these files, in each folder and letter case.
PUSHING_HEADERS = {f"pshpack{n}.h": f"#pragma pack(push, {n})" for n in (1, 2, 4, 8)}
OTHER_HEADERS = "mypshpack1.h pshpack1.hpp pshpack16.h pshpack2 no-poppack.h poppack.h.in".split()
HEADERS = {**PUSHING_HEADERS, "poppack.h": "#pragma pack(pop)", **dict.fromkeys(OTHER_HEADERS, "")}
FOLDERS = ["", "./", "sdk/", "sdk//um/", "Windows Kits/", "pshpack4.h.d/"]
CASES = [str.lower, str.upper, str.title]

# Declarations that may come before a record, and those that it may be defined in. @ is attributes.
NEIGHBORS = [
    "int NAME_(int a, ...);",
    "static inline void NAME_(void) { struct r0 { char other; } a; }",
    "int (*NAME_(void))[3] { return 0; }",
    "void (*NAME_(int a))(int) { return 0; }",
    "const char *NAME_[] = { \"};\", \"{\" }, NAME_2 = '{';",
    *(f"{word} void NAME_(void) {{ for (;;); }}" for word in FUNCTION_WORDS),
    *(f"{word} float NAME_;" for word in VARIABLE_WORDS),
    "__typeof__(1) NAME_;",
    "typeof(1) NAME_;",
    '__asm__("");',
    '_Static_assert(1, "");',
    "@ int NAME_;",
    "@ typedef int NAME_;",
    "typedef @ int NAME_;",
    "typedef int @ NAME_ @;",
    "enum @ NAME_ { NAME_2 } @;",
    "typedef enum @ { NAME_2 } NAME_;",
    "int *NAME_ = (int[]){ 1, 2 }, NAME_2;",
]
FORMS = [
    "typedef %s NAME;",
    "static %s NAME;",
    "extern const %s *NAME[], NAME_3;",
    "static __attribute__((unused)) %s *NAME = 0;",
    "static struct { %s *inner; } NAME = { 0 };",
]

NAMED_CONSTANTS = """
#define ALL 0xffffffff
#define WORD sizeof(long)
#define ONE 1UL
enum sign { BACK = -3, TOP = 1 << 31 };
enum flags { LOW = 1u, HIGH = 1UL << 31, NEXT, INSIDE = -HIGH / 0x10000000 % 7 };
"""

INDEX_RECORDS = PREAMBLE + NAMED_CONSTANTS + """
struct rec { int id; int v[9]; };
typedef uint32_t count;
typedef unsigned __attribute__((aligned(1))) loose_count;
typedef int __attribute__((aligned(1))) loose_int;
enum hard { HARD = 1 ? 2 : 3 };
"""
DECOMPILER_TYPES = "typedef uint16_t _WORD; typedef uint32_t _DWORD, undefined4; typedef uint64_t _QWORD;"
NARROW_TYPES = [
    *"char short int int32_t uint8_t _WORD unsigned uint32_t _DWORD undefined4 count".split(),
    *["const unsigned int", "enum color", "enum sign", "enum flags"],
]
WIDE_TYPES = ["long", "size_t", "_QWORD", "long long", "unsigned __int128"]
# The last three have no known layout, so they can be declared or loaded, but can't be casts.
VARIABLE_TYPES = NARROW_TYPES + WIDE_TYPES + ["loose_count", "loose_int", "enum hard"]
TYPED_CONSTANTS = "7 7u 7L 7UL 0xffffffff 4294967295 ALL HIGH BACK sizeof(int) (char)3 (count)3".split()

Access = collections.namedtuple("Access", "line address width")


def attributes(rng, chance):
    wanted = []
    while rng.random() < chance:
        wanted.append(rng.choice(ATTRIBUTES))
    return f"__attribute__(({', '.join(wanted)}))" if wanted else ""


def members(rng, earlier, prefix, depth=0):
    lines = []
    for position in range(rng.randint(1, 5)):
        name, roll = f"{prefix}{position}", rng.random()
        if roll < 0.1 and depth < 2:
            inner = members(rng, earlier, name + "_", depth + 1)
            keyword = rng.choice(["struct", "union"])
            lines.append(f"{attributes(rng, 0.1)} {keyword} {{ {inner} }} {attributes(rng, 0.15)};")
        elif roll < 0.3:
            base, bits = rng.choice(BIT_TYPES)
            spacer = rng.choice(["", "", f", :{rng.randint(0, bits)}", ", :0"])
            lines.append(f"{base} {name}:{rng.randint(1, bits)}{spacer};")
        else:
            base = rng.choice(earlier if earlier and rng.random() < 0.3 else SCALARS)
            if rng.random() < 0.15:
                base = rng.choice(BUILT_IN + ["enum color"])
            counts = "".join(f"[{rng.randint(1, 4)}]" for _ in range(rng.choice([0, 0, 1, 1, 2])))
            shared = "" if "*" in base else attributes(rng, 0.1)
            lines.append(f"{attributes(rng, 0.1)} {base} {shared} {name}{counts} {attributes(rng, 0.2)};")
    return " ".join(lines)


def declared(rng, definition, number):
    """Declares a record, alone or as the type of something else, after some function or variable."""
    before = re.sub("@", lambda _: attributes(rng, 0.7), rng.choice(["", "", *NEIGHBORS]))
    form = rng.choice(["%s;"] * 4 + FORMS)
    return f"{before} {form}".replace("NAME", f"n{number}") % definition


def disguised(rng, source):
    """Adds comments, functions and line breaks that only look as if they might change a layout."""
    places = ["%s"] * 3 + ["void fN(void) {\n%s\n}", 'int fN(int a) { if (a) {\n%s\n} return *"#}"; }']
    source = re.sub(r"#pragma pack.*|# ?include(?! <std).*", lambda at: rng.choice(places).replace("N", str(at.start())) % at[0], source)
    source = re.sub(r"; ", lambda _: "; " + rng.choice(COMMENTS + [""] * 20), source)
    source = "".join(char + "\\\n" * (rng.random() < 0.005 and char not in "\\ ") for char in source)
    return source.replace("\n", rng.choice(["\n", "\n", "\r\n", "\r"]))


def write_headers():
    for folder in FOLDERS:
        os.makedirs(f"include/{folder}", exist_ok=True)
        for name, text in HEADERS.items():
            for case in CASES:
                with open(f"include/{folder}{case(name)}", "w") as file:
                    file.write(text + "\n")


def include(rng, name):
    path = rng.choice(["<%s>", '"%s"']) % (rng.choice(FOLDERS) + rng.choice(CASES)(name))
    start = rng.choice(["#include ", "#include", "# include /* <a.h> */ "])
    return start + path + rng.choice(["", " // <sdk/poppack.h>"])


def packing(rng, depth):
    """Returns lines that set, push or pop the packing, and how many pushes are then left to pop."""
    lines = ""
    for _ in range(rng.randint(1, 3)):
        roll = rng.random()
        if roll < 0.25:
            header = rng.choice(list(PUSHING_HEADERS))
            lines += rng.choice([include(rng, header)] * 3 + [HEADERS[header], "#pragma pack(push)"])
            depth += 1
        elif roll < 0.6 and depth > 0:
            lines += rng.choice([include(rng, "poppack.h"), "#pragma pack(pop)"])
            depth -= 1
        elif roll < 0.7:
            lines += include(rng, rng.choice(OTHER_HEADERS))
        else:
            lines += f"#pragma pack({rng.choice([''] * 8 + ['1', '2', '4'])})"
        lines += "\n"
    return lines, depth


def records(rng):
    """Returns the members of each record as C, and the declarations of them all."""
    bodies, source, depth = {}, PREAMBLE, 0
    for number in range(6):
        name = f"{rng.choice(['struct', 'struct', 'union'])} r{number}"
        body = members(rng, list(bodies), "m")
        if number == 5 and name.startswith("struct"):
            body += f" {rng.choice(SCALARS)} tail[];"
        keyword, tag = name.split()
        lines, depth = packing(rng, depth)
        source += lines
        definition = f"{keyword} {attributes(rng, 0.25)} {tag} {{ {body} }} {attributes(rng, 0.3)}"
        source += declared(rng, definition, number) + "\n"
        bodies[name] = body
    return bodies, disguised(rng, source)


def plain_access(rng):
    i, j = rng.choice(STRIDES), rng.choice([0] * 20 + STRIDES)
    width = rng.choice([1, 2, 4, 4, 8, 8, 16, None])
    address = f"p + {i}*i + {j}*j + {rng.randint(-40, 100) // 2 * rng.choice([1, 2])}"
    return Access(f"{address} : {width}" if width else address, address, width)


def literal(rng, number, bits):
    """Spells a number. A negative one may be in hex, as a decompiler prints it."""
    if number < 0:
        return rng.choice([f"{number}", f"-{-number:#x}", f"{number % 2**bits:#x}"])
    return rng.choice([f"{number}", f"{number:#x}", f"0X{number:X}L", f"0{number:o}"])


def operand(rng, depth):
    roll = rng.random()
    if roll < 0.15 and depth < 2:
        return f"({arithmetic(rng, depth + 1)})"
    if roll < 0.3:
        return f"({rng.choice(INTEGERS)}){operand(rng, depth)}"
    return rng.choice(["i", "i", "i", "j", "j", "-i", "1", "2", "3", "(-5)", rng.choice(FROM_BASE)])


def arithmetic(rng, depth):
    """Joins operands with no brackets, so that precedence matters. C defines every result."""
    text, operators = operand(rng, depth), "+ - + - * * / % & | ^ << >>".split()
    for _ in range(rng.randint(1, 3 - depth)):
        operator = rng.choice(operators)
        if operator in ("<<", ">>"):
            right = rng.choice(["1", "2", "1 + 1", "(j & 3)"])
            operators = "& | ^".split()  # A tighter one would change the count.
        elif operator in ("/", "%"):
            right = rng.choice(["2", "3", "-2"])
        else:
            right = operand(rng, depth)
        text += f" {operator} {right}"
    return text


def term(rng, bits):
    index = rng.choice([operand(rng, 1), operand(rng, 1), f"({arithmetic(rng, 0)})"])
    stride = literal(rng, rng.choice(STRIDES), bits)
    constant = literal(rng, rng.randint(-10, 25) * rng.choice([1, 2, 4]), bits)
    return rng.choice([
        constant,
        constant,
        constant,
        index,
        f"{stride} * {index}",
        f"{index} * {stride}",
        f"{stride} * {index} * 2 * {operand(rng, 1)}",
        f"{index} * {rng.choice(['sizeof', '_Alignof', '__alignof__'])}({rng.choice(SCALARS)})",
        f"({index} << {rng.randint(0, 4)})",
        f"{index} {rng.choice('/%')} 3",
    ])


def spelled_access(rng, bits):
    """Writes an access as a decompiler might, with casts that scale what's added to them."""
    address = "p"
    for _ in range(rng.randint(1, 3)):
        pointer = f"({rng.choice(SCALARS + ['void'])} *)"
        cast = rng.choice(["", "", "", pointer, pointer, "(long)", "(unsigned long)", "(short (*)[3])"])
        if cast:
            address = cast + (address if address == "p" else f"({address})")
        added = term(rng, bits)
        address = rng.choice([f"{address} + {added}"] * 3 + [f"{address} - {added}", f"{added} + {address}"])
    if address.startswith("*"):
        address = f"({address})"  # Or else the load would be the access.
    loaded = rng.choice(SCALARS)
    line, width = rng.choice([
        (address, None),
        (f"{address} : sizeof({loaded})", f"sizeof({loaded})"),
        (f"*({loaded} *)({address})", f"sizeof({loaded})"),
    ])
    if rng.random() < 0.15:
        address = f"({loaded} *)({address}) + {term(rng, bits)}"
        line, width = f"*({address})", f"sizeof({loaded})"
    return Access(line + rng.choice(["", "", " // note", " /* note */"]), address, width)


def accesses(rng, pointees, bits):
    """Returns the input's lines, and the pointee and the access on each line that has one."""
    lines, by_number = [], {}
    for pointee in pointees:
        lines.append(f"{pointee} *p;")
        for access in [plain_access(rng) for _ in range(40)] + [spelled_access(rng, bits) for _ in range(40)]:
            lines.append(access.line)
            by_number[len(lines)] = (pointee, access)
    return lines, by_number


def with_base(expression, pointee):
    """GCC can't work out a load as it compiles, so each one gives the low bits of its address."""
    expression = expression.replace("*(short *)", "(short)(long)")
    return re.sub(r"\bp\b", f"(({pointee} *)(0x100000 + low))", expression)


def assertions(by_number, output):
    """Yields a C block for each reading in the program's output."""
    for row in output.splitlines():
        if heading := re.match(r"(\d+): ", row):
            pointee, access = by_number[int(heading.group(1))]
            original = with_base(access.address, "char")  # Offsets from p itself are in bytes.
        elif reading := re.match(r"  \d+\. (.*)", row):
            path = with_base(reading.group(1).replace("container_of", "CONTAINER"), pointee)
            is_field = not path.startswith("(char *)")
            claim = f"(unsigned long)({'&' if is_field else ''}{path}) == (unsigned long)({original})"
            if is_field and access.width:
                claim += f" && sizeof({path}) == {access.width}"
            has_index = re.search(r"\b[ij]\b|\(short", reading.group(1))
            for i, j, low in INDEX_VALUES if has_index else INDEX_VALUES[-1:]:
                values = f"enum {{ i = {i}, j = {j}, low = {low} }};"
                yield f'{{ {values} _Static_assert({claim}, "{pointee} *p; {access.line} is {row}"); }}'
        elif row.startswith("  no reading:"):
            assert pointee != "char", f"any address is p[...] for a char *p, but not {access.line}"


def compile_c(source, bits, *options):
    command = ["gcc", f"-m{bits}", "-ffreestanding", "-Iinclude", "-w", "-Wno-packed-bitfield-compat", *options, "-xc", "-"]
    return subprocess.run(command, input=source, text=True, capture_output=True)


def run_program(source, lines, target):
    run = helpers.run(source, "\n".join(lines), "--all", "--target", target)
    assert run.returncode == ("no reading:" in run.stdout), (run.stderr, source)
    return run.stdout


def confirm_paths(source, lines, by_number, seed, target):
    blocks = list(assertions(by_number, run_program(source, lines, target)))
    macro = "#define CONTAINER(q, T, m) ((T *)((char *)(q) - __builtin_offsetof(T, m)))\n"
    function = "void f(void) {\n" + "\n".join(blocks) + "\n}\n"
    result = compile_c(source + macro + function, TARGETS[target], "-fsyntax-only")
    assert result.returncode == 0, f"seed {seed}, {target}:\n{source}{result.stderr[:2000]}"
    return len(blocks)


def check_addresses(seed, target):
    rng = random.Random(seed)
    bodies, source = records(rng)
    lines, by_number = accesses(rng, [*bodies, "void", "int", "char"], TARGETS[target])
    return confirm_paths(source, lines, by_number, seed, target)


def constant(rng, depth=0):
    """Writes arithmetic on constants of every integer type, many of them near where it wraps."""
    roll = rng.random()
    if depth == 3 or roll < 0.2:
        number = rng.choice([rng.randint(0, 40), 2 ** rng.choice([8, 16, 31, 32, 63, 64]) - rng.randint(1, 20), 2**31])
        digits = rng.choice([f"{number}", f"{number:#x}", f"0{number:o}"])
        spelled = digits + rng.choice(["", "", "u", "L", "UL", "ll", "ULL"])
        measure = f"{rng.choice(['sizeof', '_Alignof'])}({rng.choice(SCALARS)})"
        return rng.choice([spelled] * 3 + [measure, rng.choice(re.findall(r"\b[A-Z]{3,}\b", NAMED_CONSTANTS))])
    left = constant(rng, depth + 1)
    if roll < 0.3:
        return f"-({left})"
    if roll < 0.45:
        return f"({rng.choice(INTEGERS + BUILT_IN + ['char', 'unsigned', 'enum sign', 'enum flags'])})({left})"
    if roll < 0.6:
        return f"({left} {rng.choice(['<<', '>>'])} {rng.choice([1, 4, 28, 31, 60, 63])}{rng.choice(['', 'u', 'UL'])})"
    return f"({left} {rng.choice('+-*/%&|^')} {constant(rng, depth + 1)})"


def check_constants(seed, target):
    """Uses each constant as a count, an offset and a stride, unless GCC warns about it."""
    rng, source = random.Random(seed), PREAMBLE + NAMED_CONSTANTS
    drawn = [f"({constant(rng)}) % 61" for _ in range(200)]
    declarations = [f"struct c{at} {{ char pad[{text} + 61]; }};" for at, text in enumerate(drawn)]
    command = ["gcc", f"-m{TARGETS[target]}", "-ffreestanding", "-fsyntax-only", "-xc", "-"]
    tried = "\n".join([source, "#line 1", *declarations])
    warnings = subprocess.run(command, input=tried, text=True, capture_output=True).stderr
    undefined = {int(line) - 1 for line in re.findall(r"<stdin>:(\d+):", warnings)}
    lines, by_number = ["char *p;"], {}
    for at, text in enumerate(drawn):
        if at in undefined:
            continue
        source += declarations[at] + "\n"
        for address in [f"p + sizeof(struct c{at})", f"p + {text}", f"p + i * (long)({text})"]:
            lines.append(address)
            by_number[len(lines)] = ("char", Access(address, address, None))
    return confirm_paths(source, lines, by_number, seed, target)


def typed_operand(rng, depth=0):
    """Writes a variable, a load, a narrowing cast or arithmetic that isn't linear."""
    roll = rng.random()
    if depth == 3 or roll < 0.35:
        loaded = rng.choice(VARIABLE_TYPES)
        casts = [f"*({loaded} *)q", f"**({loaded} **)(r + 8)", f"**({rng.choice(NARROW_TYPES)} (*)[2])q"]
        return rng.choice([*"ijk" * 4, "*q", "**r", "*a", "*(a + 1)", "*(1 + *r)", *casts])
    if roll < 0.5:
        return f"({rng.choice(NARROW_TYPES + ['_Bool'])})({typed_value(rng, depth + 1)})"
    left, right, number = typed_value(rng, depth + 1), typed_value(rng, depth + 1), rng.choice(TYPED_CONSTANTS)
    return rng.choice([
        f"({left} {rng.choice('&|^')} {right})",
        f"({left} {rng.choice('&|^/%')} {number})",
        f"({number} {rng.choice('&|^')} {right})",
        f"({left} >> {rng.choice(['1', '1u', '1UL'])})",
        f"({rng.choice([left, number])} << ({right} & 3))",
        f"(({typed_operand(rng, depth + 1)} + 1) * {typed_operand(rng, depth + 1)})",
    ])


def typed_value(rng, depth):
    """Writes any arithmetic. It may wrap, since it's only used where it's printed as it's written."""
    left, right = typed_operand(rng, depth), typed_operand(rng, depth)
    other = rng.choice([right, rng.choice(TYPED_CONSTANTS)])
    linear = [f"(-{left})", f"({rng.choice(WIDE_TYPES)}){left}", f"({left} {rng.choice('+-')} {other})"]
    return rng.choice([left] * 4 + linear + [f"({left} * {right})", f"({left} * 3u)", "(*r - *r)"])


def typed_accesses(rng):
    """Returns the input's lines, and the declarations, address and operands for each access."""
    lines, by_number, types = ["struct rec *p;"], {}, dict.fromkeys("ijk", "long")
    for _ in range(12):
        for name in rng.sample("ijk", 2):
            types[name] = rng.choice(VARIABLE_TYPES)
            lines.append(f"{types[name]} {name};")
        pointee, element = rng.choice(NARROW_TYPES + WIDE_TYPES), rng.choice(NARROW_TYPES)
        lines.append(f"{pointee} *q, **r; {element} a[2];")
        declarations = "".join(f"{types[name]} {name} = values[at + {n}];" for n, name in enumerate("ijk"))
        declarations += f"{pointee} *q = (void *)&values[at], *to_q[] = {{ q, q }}, **r = to_q;"
        declarations += f"{element} a[2] = {{ values[at + 1], values[at] }};"
        for _ in range(20):
            terms = [[typed_operand(rng) for _ in range(rng.choice([1, 1, 2, 3]))] for _ in range(rng.randint(1, 2))]
            added = [" * (long)".join([f"{rng.choice([4, -4, 40, -40, 44, 80])}LL", *term]) for term in terms]
            mixed = f"p + {' + '.join(added)} + {rng.choice([0, 4, 8, 36, -40, 80])}"
            for address, operands in [(mixed, sum(terms, [])), (f"p + 40LL * (long){terms[0][0]} - 40", terms[0][:1])]:
                lines.append(f"*(int *)({address})")
                by_number[len(lines)] = (declarations, address, operands)
    return lines, by_number


def check_index_types(seed):
    """Runs each path beside its access. An operand has to be widened just if it's an unsigned int."""
    lines, by_number = typed_accesses(random.Random(seed))
    entries = re.split(r"(?m)^\d+: .*\n", run_program(INDEX_RECORDS, lines, "x86-64"))[1:]
    blocks = []
    for (declarations, address, operands), entry in zip(by_number.values(), entries, strict=True):
        # An offset from a base is in bytes.
        address, *operands = [each.replace("(r + 8)", "((char *)r + 8)") for each in [address, *operands]]
        in_limits = " && ".join(f"IS_SMALL_OR_NOT_INT({each})" for each in operands)
        for path, reason in re.findall(r"(?m)^  \d+\. (.*)\n +(.*)", entry):
            assert all(f"[{index}]" in path for index in re.findall(r"; ([^;]*) counts ", reason)), entry
            claim = f"!({in_limits}) || (long)&{path} == (long)((char *){address})"
            if address.endswith(" - 40"):
                claim = f"({claim}) && IS_UNSIGNED({operands[0]}) == {int(path.startswith('p[(long)'))}"
            blocks.append(f'{{ {declarations} if (!({claim})) return puts("{declarations} {address} is {path}"), 1; }}')
    source = INDEX_RECORDS + DECOMPILER_TYPES + """
        #define IS_UNSIGNED(x) _Generic(+(x), unsigned: 1, default: 0)
        #define IS_SMALL_OR_NOT_INT(x) _Generic(+(x), int: -500 < (x) && (x) < 500, default: 1)
        int puts(const char *);
        _Alignas(16) long values[] = { 0, 0, 0, 1, -1, -1, 0, 2, -3, 5, 1L << 31, 1, -1, 0, 0, 0, 0 };
        int main(void) { struct rec *p = (void *)0x100000; for (int at = 0; at < 13; at++) {
        """ + "\n".join(blocks) + "\n} return 0; }"
    result = compile_c(source, 64, "-fwrapv", "-o", "indexes")
    assert result.returncode == 0, f"seed {seed}:\n{result.stderr[:2000]}"
    run = subprocess.run(["./indexes"], text=True, capture_output=True)
    assert run.returncode == 0, f"seed {seed}, exit code {run.returncode}: {run.stdout}"
    return len(blocks)


def spelled_type(rng, depth=0):
    """Returns a type, with %s where a declarator goes."""
    roll = rng.random()
    if depth == 2 or roll < 0.4:
        spellings = ["int", "int32_t", "long", "long int", "int64_t", "unsigned long", "size_t"]
        return rng.choice(spellings) + " %s"
    inner = spelled_type(rng, depth + 1)
    if roll < 0.55:
        return inner % rng.choice(["*%s", "(*%s)[2]"])
    parameters = [
        spelled_type(rng, depth + 1) % rng.choice(["", f"a{at}", f"*a{at}", f"a{at}[]", f"a{at}(void)"])
        for at in range(rng.choice([0, 1, 1, 2]))
    ]
    listed = ", ".join(parameters + ["..."] * (rng.random() < 0.2)) if parameters else "void"
    return inner % f"(*%s)({listed})"


def check_types(seed, target):
    """Has a cast choose among a union's pointers. The best have to be just those of its type."""
    rng = random.Random(seed)
    integers = [f"{sign} {name}" for sign in ("signed", "unsigned") for name in ("char", "short", "int", "long long")]
    types = [f"{name} %s" for name in BUILT_IN + integers] + [spelled_type(rng) for _ in range(60)]
    source = PREAMBLE + "union u {" + "".join(f"{each % f'*m{at}'};\n" for at, each in enumerate(types)) + "};\n"
    lines = ["union u *p;"] + [f"*({each % '**'})p" for each in types]
    entries = re.split(r"(?m)^\d+: .*\n", run_program(source, lines, target))[1:]
    for cast, entry in zip(types, entries, strict=True):
        best = re.findall(r"(?m)^  1\. p->m(\d+)$", entry)
        for at, member in enumerate(types):
            is_same = f"__builtin_types_compatible_p({cast % '*'}, {member % '*'})"
            source += f'_Static_assert({is_same} == {int(str(at) in best)}, "");\n'
    result = compile_c(source, TARGETS[target], "-fsyntax-only")
    assert result.returncode == 0, f"seed {seed}, {target}:\n{result.stderr[:2000]}"
    return len(types) ** 2


def member_bytes(bodies, source, bits):
    """Returns each record's size, and the range of bytes that GCC gives each of its members.

    A bit-field has no offset, so this compiles a record in which it alone is set, and looks for that
    in the object file.
    """
    probes = []
    for record, body in bodies.items():
        for name, colon in re.findall(r"\b(m[\d_]+|tail)(:?)", body):
            size = f"sizeof({record}) - OFFSET" if name == "tail" else f"sizeof((({record} *)0)->{name})"
            place = f"OFFSET, {size}".replace("OFFSET", f"__builtin_offsetof({record}, {name})")
            values = f"0, 0, {{ .{name} = -1 }}" if colon else place
            probes.append(
                f"struct __attribute__((packed)) {{ char mark[32]; int whole, start, size; "
                f"{record + ' value;' if colon else ''} }} probe{len(probes)} "
                f'= {{ "@{record}.{name}@", sizeof({record}), {values} }};'
            )
    result = compile_c(source + "\n".join(probes), bits, "-c", "-o", "probes.o")
    assert result.returncode == 0, result.stderr
    with open("probes.o", "rb") as file:
        data = file.read()
    sizes, ranges = {}, collections.defaultdict(dict)
    for mark in re.finditer(rb"@(\w+ r\d)\.(\w+)@", data):
        record, name = mark[1].decode(), mark[2].decode()
        sizes[record], start, size = struct.unpack_from("<3i", data, mark.start() + 32)
        ranges[record][name] = range(start, start + size)
        if f"{name}:" in bodies[record]:
            used = [at for at in range(sizes[record]) if data[mark.start() + 44 + at]]
            ranges[record][name] = range(used[0], used[-1] + 1)
    return sizes, ranges


def check_padding(seed, target):
    """Asks about the bytes on both sides of each member's ends."""
    bodies, source = records(random.Random(seed))
    sizes, ranges = member_bytes(bodies, source, TARGETS[target])
    lines, questions = [], []
    for record in bodies:
        lines.append(f"{record} *p;")
        ends = [end for span in ranges[record].values() for end in (span.start, span.stop)] + [sizes[record]]
        for at in sorted({end - back for end in ends for back in (0, 1) if 0 <= end - back < sizes[record]}):
            lines.append(f"p + {at}")
            questions.append((record, at))
    entries = re.split(r"(?m)^\d+: .*\n", run_program(source, lines, target))[1:]
    for (record, at), entry in zip(questions, entries, strict=True):
        context = f"seed {seed}, {target}, byte {at} of {record}:\n{source}{entry}"
        there = {name for name, span in ranges[record].items() if at in span}
        named, is_padding = set(), False
        for path, reason in re.findall(r"(?m)^  \d+\. (.*)\n +(.*)", entry):
            member = re.search(r"p->(\w+)", path)
            if shown := member or re.search(r"bit-fields? ([\w/]+)", reason.partition("padding")[0]):
                names = set(shown[1].split("/"))
                assert names & there, f"{path} isn't there: {context}"
                named |= names
            is_padding |= not member and reason.startswith("padding")
        assert there <= named, f"{there - named} is missed: {context}"

        # In an anonymous union, one member's padding can be another's field.
        if not there or "union {" not in bodies[record] and record.startswith("struct"):
            assert is_padding == (not there), f"padding is wrong: {context}"
    return len(questions)


def main():
    try:
        has_gcc = all(compile_c("", bits, "-c", "-o", "empty.o").returncode == 0 for bits in TARGETS.values())
    except FileNotFoundError:
        has_gcc = False
    if not has_gcc:
        helpers.skip("this needs GCC for x86")
    write_headers()
    seeds = int(sys.argv[1]) if len(sys.argv) > 1 else 20
    count = sum(check_addresses(seed, target) for seed in range(seeds) for target in TARGETS)
    assert count > 5000 * seeds, f"only {count} assertions were made"
    asked = sum(check_padding(seed, target) for seed in range(3 * seeds) for target in TARGETS)
    assert asked > 200 * seeds, f"only {asked} bytes were asked about"
    constants = sum(check_constants(seed, target) for seed in range(seeds) for target in TARGETS)
    assert constants > 1000 * seeds, f"only {constants} assertions were made about constants"
    pairs = sum(check_types(seed, target) for seed in range(1 + seeds // 4) for target in TARGETS)
    paths = sum(check_index_types(seed) for seed in range(1 + seeds // 4))
    assert paths > 100 * seeds, f"only {paths} paths were run"
    print(f"GCC agreed with {count + constants + pairs + paths} assertions, and about {asked} bytes")


main()
