#!/usr/bin/env python3
"""Has GCC run every kind of write to an integer of the other sign, on the values at its limits.

Each is run as it was, as the built program rewrote it, and with the field alone. The rewritten one
has to do the same, and may only have kept its cast if the field alone does something else.
"""
import subprocess

import helpers

# An access's type, and its field's
PAIRS = [("_BYTE", "char"), ("_WORD", "short"), ("_DWORD", "int"), ("_QWORD", "long"), ("_DWORD", "enum order")]
PAIRS += [("char", "unsigned char"), ("short", "_WORD"), ("int", "unsigned"), ("long long", "unsigned long")]
PAIRS += [("int", "enum color"), ("_BYTE", "_Bool"), ("_Bool", "char")]

ARITHMETIC = ["=", "+=", "-=", "*=", "/=", "%=", "&=", "|=", "^="]
RIGHT_SIDES = ["11", "11u", "11L", "11ul", "i", "k", "l", "(short)i", "(i < 0 ? i : k)", "(k | 1)"]
WRITES = [f"@ {operator} {right};" for operator in ARITHMETIC for right in RIGHT_SIDES]
WRITES += [f"@ {operator} {right};" for operator in ARITHMETIC[:5] for right in ["x", "real(x)", "(i ? x : 1)"]]
WRITES += ["@ <<= 3;", "@ >>= 3;", "@ >>= 3u;", "++@;", "--@;", "(@)++;", "(@)--;", "@ = 1;", "@ = whole(x);"]
USES = [
    "return #;", "return # < 0;", "return # == -3;", "return # == 2;", "return # != l;", "return !#;", "return # ? 1 : 2;",
    "return # ?: 2;", "return # && i;", "return #, 1;", "return 1, #;", "return (short)#;", "(void)#;",
    "if (#) return 1;", "i ? # : 0;", "return i ? # : 0;", "for (#; i; #) i = 0;", "return ({ #; });",
    "({ #; 0; });", "int v = #; return v;", "long v; v = #; return v;", "float v = #; return v;",
    "return real(#);", "char v = i ? # : 0; return v;",
]
STATEMENTS = WRITES + [use.replace("#", "(@ ^= i)") for use in USES]

TYPES = """
typedef unsigned char _BYTE; typedef unsigned short _WORD; typedef unsigned _DWORD; typedef unsigned long long _QWORD;
"""
RECORDS = "enum color { RED, GREEN }; enum order { LESS = -1, MORE = 1 };\n"
RECORDS += "".join(f"struct r{n} {{ long before; {field} m; }};\n" for n, (_, field) in enumerate(PAIRS))
HELPERS = "double real(double x) { return x; } int whole(double x) { return x > 0; }\n"

# A run that GCC traps is undefined. If the original's is, the others may do anything.
HARNESS = """
#include <setjmp.h>
#include <signal.h>
#include <stdio.h>
typedef long double Write(void *, int, unsigned, long, double);
typedef struct { int is_defined; unsigned long bits; long double value; } Outcome;
static sigjmp_buf trapped;
static void on_trap(int number) { siglongjmp(trapped, 1); }
static Outcome run(Write *write, unsigned long bits, long given, double x) {
  unsigned long record[2] = { 0, bits };
  if (sigsetjmp(trapped, 0)) return (Outcome){ 0 };
  long double value = write(record, given, given, given, x);
  return (Outcome){ 1, record[1], value };
}
static int differs(Write *original, Write *other, int width, int is_bool) {
  unsigned long top = 1ul << (8 * width - 1), starts[] = { 0, 1, 5, top - 1, top, top + 1, 2 * top - 1 };
  long given[] = { GIVEN };
  double reals[] = { -1.5, 0.75, 2.5, 1.5 * top };
  for (int s = 0; s < (is_bool ? 2 : 7); s++)
    for (int g = 0; g < sizeof given / sizeof *given; g++)
      for (int r = 0; r < 4; r++) {
        Outcome a = run(original, starts[s], given[g], reals[r]), b = run(other, starts[s], given[g], reals[r]);
        if (a.is_defined && !(b.is_defined && a.bits == b.bits && a.value == b.value)) return 1;
      }
  return 0;
}
int main(void) {
  struct sigaction action = { .sa_handler = on_trap, .sa_flags = SA_NODEFER };
  sigaction(SIGILL, &action, 0);
  for (int n = 0; n < sizeof cases / sizeof *cases; n++)
    for (int k = 1; k <= 2; k++)
      printf("%d%c", differs(cases[n].writes[0], cases[n].writes[k], cases[n].width, cases[n].is_bool), " \\n"[k - 1]);
}
"""

# The second has operands that are large enough to overflow a wider type, where GCC keeps the low bits.
BUILDS = [
    ["-fsanitize=signed-integer-overflow,float-cast-overflow", "-fsanitize-undefined-trap-on-error", "-DGIVEN=-3,2,7"],
    ["-O2", "-DGIVEN=-3,0x7fff7fff,0x7fffffff80008000,0x8000000000000002"],
]


def function(name, pair, statement, access):
    parameters = f"struct r{pair} *c, int i, unsigned k, long l, double x"
    return f"long double {name}({parameters}) {{ {statement.replace('@', access)} return 0; }}\n"


def differences(program, flags):
    """Says of each case whether the rewritten write differs, and whether the field alone does."""
    subprocess.run(["gcc", "-w", "-fno-strict-aliasing", *flags, "-x", "c", "-", "-o", "program"], input=program, text=True, check=True)
    lines = subprocess.run(["./program"], text=True, capture_output=True, check=True).stdout.splitlines()
    return [[word == "1" for word in line.split()] for line in lines]


def check():
    cases = [(pair, statement) for pair in range(len(PAIRS)) for statement in STATEMENTS]
    source, alone, rows = HELPERS, "", ""
    for n, (pair, statement) in enumerate(cases):
        access, field = PAIRS[pair]
        source += function(f"original{n}", pair, statement, f"*({access} *)((char *)c + 8)")
        alone += function(f"alone{n}", pair, statement, "c->m")
        rows += f"{{ {{ original{n}, rewritten{n}, alone{n} }}, sizeof({field}), {int('_Bool' in PAIRS[pair])} }},\n"
    output, reported = helpers.rewrite(RECORDS, source)
    assert not reported, f"these lines were left: {sorted(reported)}"
    rewritten = output.removeprefix(HELPERS).replace("original", "rewritten")
    table = f"struct {{ void *writes[3]; int width, is_bool; }} cases[] = {{ {rows} }};"
    program = TYPES + RECORDS + source + rewritten + alone + table + HARNESS
    results = [differences(program, flags) for flags in BUILDS]
    kept = 0
    for (pair, _), line, trapping, optimized in zip(cases, rewritten.splitlines(), *results, strict=True):
        context = f"a field that's {PAIRS[pair][1]}: {line}"
        assert "c->m" in line, f"not replaced, for {context}"
        assert not trapping[0] and not optimized[0], f"does something else, for {context}"
        if "&c->m" in line:
            kept += 1
            assert trapping[1] or "_Bool" in PAIRS[pair], f"needn't keep its cast, for {context}"
    print(f"{len(cases) - kept} writes lost their casts, {kept} kept them, and all did the same")


helpers.require_gcc()
check()
