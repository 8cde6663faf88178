#!/usr/bin/env python3
"""Has GCC work out addresses whose offsets depend on types, before and after they're rewritten.

Each term is tried in each place in an address. The address has to be the same afterward, and an access
that's left has to be reported. One whose term is all known has to be replaced.
"""
import subprocess

import helpers

RECORDS = """
struct conn { int n, m; char *buf; int v[4096]; char name[4096]; };
typedef struct { int a, b, c; } triple;
typedef short pair[2];
"""

# The program doesn't see these, as if they were in an included file.
HIDDEN = """
#include <complex.h>
#include <stdalign.h>
#include <stddef.h>
#include <stdint.h>
#include <stdio.h>
#include <sys/types.h>
typedef unsigned short _WORD, ushort; typedef unsigned _DWORD;
#define SIZE_OF(type) sizeof(type)
#define POINTER *
#define VECTOR __attribute__((vector_size(16)))
#define NARROW short
typedef int wide_t, handle_t;
short table[6], slots[3];
struct conn records[64];
typedef int *cursor;
int row[16];
"""

DECLARED = """
#include <limits.h>
#ifdef _WIN32
typedef short ssize_t, handle_t;
typedef unsigned __int16 either;
char slots[2];
#else
typedef uint16_t either;
#endif
typedef enum { false, true } bool;
#define UNSIGNED unsigned char
typedef int16_t own;
char bytes[sizeof(_DWORD) * 3], other_bytes[3 * sizeof(triple)];
int i = 2;
#define MAGIC "ELF"
#define REAL float
#define SUM i + 4
#define m buf
typedef float complex both;
typedef int quad VECTOR;
float complex z, zs[3];
char small, wides[sizeof(wchar_t) * 3], magic[sizeof MAGIC];
__typeof__(table) same;
__typeof__(wchar_t) letter;
short renamed;
void (*run)(void);
#define renamed table
struct span { int *start, *end; } span = { row + 1, row + 4 }, *s = &span;
cursor p = row + 2, q = row + 7;
int *low = row, *high = row + 9;
wide_t u = 5, w = 3, text[8], *in_text = text + 2;
"""

TYPES = ["short", "uint32_t", "_WORD", "ushort", "triple", "pair", "own", "either", "UNSIGNED", "void *", "own *", "struct conn *"]
KNOWN = [f"{keyword}({name})" for keyword in ["sizeof", "_Alignof", "__alignof__"] for name in TYPES]
KNOWN += ["sizeof bytes", "sizeof(bytes)", "sizeof other_bytes", "sizeof(i)", "sizeof(c->n)", "sizeof *c->v"]
OTHERS = ["alignof(void *)", "SIZE_OF(int *)"]
UNKNOWN_TYPES = ["wchar_t", "REAL", "both", "quad", "float complex", "complex float", "int32_t VECTOR", "triple POINTER"]
UNKNOWN_TYPES += ["wchar_t[3]", "__typeof__(table)", "NARROW int", "ssize_t", "handle_t", "bool"]
UNKNOWN_VALUES = ["MAGIC", "SUM", "table", "table[0]", "*&table", "z", "zs", "*zs", "+small", "wides", "magic", "same"]
UNKNOWN_VALUES += ["letter", "renamed", "*run", "slots", "c->m", '"abc"']
OTHERS += [f"sizeof({name})" for name in UNKNOWN_TYPES + UNKNOWN_VALUES] + [f"sizeof {name}" for name in UNKNOWN_VALUES]
OTHERS += ["_Alignof(wchar_t)", "_Alignof(quad)", "(NARROW int)65540"]

# A pointer steps by a size too.
STEPPED = ["wide_t", "both", "quad", "float complex", "__typeof__(table)", "ssize_t", "handle_t", "bool"]
OTHERS += [f"((long)(({name} *)c + 3) - (long)c)" for name in STEPPED]

# Each side of a difference is a pointer or a number, whose type is known or isn't.
UNKNOWN_DIFFERENCES = ["s->end - s->start", "q - p", "q - 1 - p", "1 + q - (p + 1)", "q - s->start", "u - w", "2 * u - w"]
KNOWN += [f"({each})" for each in UNKNOWN_DIFFERENCES + ["high - low", "(q - p) - (u - w)", "(cursor)high - (cursor)low"]]
MIXED_DIFFERENCES = ["q - low", "high - p", "high - 1 - p + 1", "in_text - text", "c[1].v - inside", "inside - c->v"]
OTHERS += [f"({each})" for each in MIXED_DIFFERENCES + ["q - s->start + i"]]

# These are whole elements of v, whatever their term is.
ELEMENTS = [
    "4 * @", "@ * 4", "@ * 4 * i", "@ * i * 4", "i * @ * 4", "(@ << 2)", "4 * (@ - 1) + 8", "4 * (@ + 1)",
    "4 * (@ & 7)", "4 * (64 / @)", "4 * (@ / 2) + 4", "4 * (long)@", "4 * (int)@ + 4", "400 - @ * 4",
]
ALIGNED = [f"*(int *)((char *)c + 16 + {offset})" for offset in ELEMENTS]
ALIGNED += ["((int *)c)[4 + @]", "*((int *)c + 4 + @)", "*(int *)(a + 16 + @ * 4)"]
LOOSE = ["*(int *)((char *)c + 16 + @)", "*(int *)((char *)c + 16 + i * @)", "*(int *)(a + 16 + @)"]
LOOSE += ["*(char *)((char *)c + 16400 + @)", "*(char *)(a + 16500 - @)"]
LOOSE += ["*(int *)(a + @)", "*(int *)(a + 16 + 4 * (long)@)", "*(int *)(@ + ((int *)c + 4))"]


def addresses(source):
    start = "int main(void) { f(records + 32, (long)(records + 32), records[32].v + 5); }"
    show = '#define show(x) printf("%ld\\n", (char *)&(x) - (char *)c)\n'
    subprocess.run(["gcc", "-w", "-x", "c", "-", "-o", "program"], input=RECORDS + HIDDEN + show + source + start, text=True, check=True)
    return subprocess.run(["./program"], text=True, capture_output=True, check=True).stdout.split()


def check():
    cases = [(place.replace("@", term), term in KNOWN and place in ALIGNED) for term in KNOWN + OTHERS for place in ALIGNED + LOOSE]
    cases += [(f"*(int *)(({name} *){base} + {count})", False) for name in STEPPED for base in "ca" for count in ["5", "i + 4"]]
    start = DECLARED + "void f(struct conn *c, long a /* points to struct conn */, cursor inside) {\n"
    source = start + "".join(f"show({access});\n" for access, _ in cases) + "}\n"
    rewritten, reported_lines = helpers.rewrite(RECORDS, source)
    first = start.count("\n")
    reported = {line - first - 1 for line in reported_lines}
    lines, faults = rewritten.splitlines()[first:-1], []
    for at, ((access, is_known), line, before, after) in enumerate(zip(cases, lines, addresses(source), addresses(rewritten), strict=True)):
        if before != after:
            faults.append(f"{access} is at {before}, but {line} is at {after}")
        elif line == f"show({access});" and (is_known or at not in reported):
            faults.append(f"{access} is left{'' if at in reported else ' without a word'}")
    assert not faults, f"{len(faults)} of {len(cases)} are wrong:\n" + "\n".join(faults[:20])
    print(f"{len(cases) - len(reported)} accesses were replaced, {len(reported)} were reported, and all kept their addresses")


helpers.require_gcc()
check()
