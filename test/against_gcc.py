#!/usr/bin/env python3
"""Has GCC confirm the address and the size of every path that the built program prints.

The records are random, with unions, anonymous members, bit-fields and packing. Each reading
becomes a static assertion, for several values of its indexes.
"""
import os
import random
import re
import subprocess
import sys

SCALARS = ["char", "short", "int", "long", "long long", "float", "double", "long double", "void *"]
BIT_TYPES = [("unsigned char", 8), ("short", 16), ("unsigned", 32), ("long long", 64)]
TARGETS = {"x86-64": "-m64", "i386": "-m32"}
INDEX_VALUES = [(0, 0), (1, 0), (0, 1), (7, -3)]


def members(rng, earlier, prefix, depth=0):
    lines = []
    for position in range(rng.randint(1, 5)):
        name, roll = f"{prefix}{position}", rng.random()
        if roll < 0.1 and depth < 2:
            inner = members(rng, earlier, name + "_", depth + 1)
            lines.append(f"{rng.choice(['struct', 'union'])} {{ {inner} }};")
        elif roll < 0.3:
            base, bits = rng.choice(BIT_TYPES)
            spacer = rng.choice(["", "", f", :{rng.randint(0, bits)}", ", :0"])
            lines.append(f"{base} {name}:{rng.randint(1, bits)}{spacer};")
        else:
            base = rng.choice(earlier if earlier and rng.random() < 0.3 else SCALARS)
            counts = "".join(f"[{rng.randint(1, 4)}]" for _ in range(rng.choice([0, 0, 1, 1, 2])))
            wanted = rng.choice([""] * 12 + ["packed", "aligned(2)", "aligned(16)"])
            lines.append(f"{base} {name}{counts} __attribute__(({wanted}));")
    return " ".join(lines)


def records(rng):
    names, source = [], ""
    for number in range(6):
        name = f"{rng.choice(['struct', 'struct', 'union'])} r{number}"
        body = members(rng, names, "m")
        if number == 5 and name.startswith("struct"):
            body += f" {rng.choice(SCALARS)} tail[];"
        wanted = rng.choice([""] * 6 + ["packed", "aligned(8)", "packed, aligned(4)"])
        source += f"#pragma pack({rng.choice([''] * 8 + ['1', '2', '4'])})\n"
        source += f"{name} {{ {body} }} __attribute__(({wanted}));\n"
        names.append(name)
    return names, source


def accesses(rng, pointees):
    lines = []
    for pointee in pointees:
        lines.append(f"{pointee} *p;")
        for _ in range(40):
            strides = [0, 0, 0, 1, 2, 4, 8, 12, 16, 24, 32, -4, -8]
            i, j = rng.choice(strides), rng.choice([0] * 20 + strides)
            width = rng.choice([" : 1", " : 2", " : 4", " : 4", " : 8", " : 8", " : 16", ""])
            lines.append(f"p + {i}*i + {j}*j + {rng.randint(-40, 100) // 2 * rng.choice([1, 2])}{width}")
    return lines


def assertions(lines, output):
    """Yields a C block for each reading in the program's output."""
    rows = output.splitlines()
    for at, row in enumerate(rows):
        if heading := re.match(r"(\d+): p (.*?)(?: : (\d+))?$", row):
            number, offset, width = heading.groups()
            pointer = next(line for line in reversed(lines[: int(number)]) if line.endswith("*p;"))
        elif reading := re.match(r"  \d+\. (.*)", row):
            path = reading.group(1).replace("container_of", "CONTAINER")
            is_field = not path.startswith("(char *)")
            address = f"(char *)&{path}" if is_field else path
            checks = [f"{address} - (char *)p == 0 {offset}"]
            if is_field and width:
                checks.append(f"sizeof({path}) == {width}")
            claim = re.sub(r"\bp\b", f"(({pointer[:-2]})0x100000)", " && ".join(checks))
            for i, j in INDEX_VALUES if re.search(r"\b[ij]\b", path) else INDEX_VALUES[-1:]:
                yield f'{{ enum {{ i = {i}, j = {j} }}; _Static_assert({claim}, "{rows[at + 1]}"); }}'


def compile_c(source, flag):
    command = ["gcc", flag, "-w", "-Wno-packed-bitfield-compat", "-fsyntax-only", "-xc", "-"]
    return subprocess.run(command, input=source, text=True, capture_output=True)


def check(seed, target):
    rng = random.Random(seed)
    names, source = records(rng)
    lines = accesses(rng, names + ["void", "int"])
    with open("records.h", "w") as file:
        file.write(source)
    command = [os.environ["PROGRAM"], "--all", "--target", target, "records.h"]
    run = subprocess.run(command, input="\n".join(lines), text=True, capture_output=True)
    assert run.returncode == ("no reading:" in run.stdout), (seed, run.stderr, source)
    blocks = list(assertions(lines, run.stdout))
    macro = "#define CONTAINER(q, T, m) ((T *)((char *)(q) - __builtin_offsetof(T, m)))\n"
    result = compile_c(source + macro + "void f(void) {\n" + "\n".join(blocks) + "\n}\n", TARGETS[target])
    assert result.returncode == 0, f"seed {seed}, {target}:\n{source}{result.stderr[:2000]}"
    return len(blocks)


def main():
    try:
        has_gcc = all(compile_c("", flag).returncode == 0 for flag in TARGETS.values())
    except FileNotFoundError:
        has_gcc = False
    if not has_gcc:
        with open(os.environ["SKIP_FILE"], "w") as file:
            file.write("this needs GCC for x86")
        return
    seeds = int(sys.argv[1]) if len(sys.argv) > 1 else 20
    count = sum(check(seed, target) for seed in range(seeds) for target in TARGETS)
    assert count > 1000 * seeds, f"only {count} assertions were made"
    print(f"GCC agreed with {count} assertions")


main()
