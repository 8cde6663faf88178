#!/bin/sh
# Runs the built program on a million accesses, and on a link that 2,000 records hold. Then it
# rewrites 200,000 accesses, and a chain of 2,000 pointers.
set -eu

awk 'BEGIN {
  print "struct link { struct link *next, *prev; };"
  print "struct item { char tag; int id; union { long key; int half[2]; }; float at[6]; };"
  print "struct scene { long count; struct item items[1000000]; };"
  for (k = 1; k <= 2000; k++) printf "struct r%d { int id; long pad[%d]; struct link link; };\n", k, k
}' > records.h

awk 'BEGIN {
  print "struct scene *s;"
  for (k = 0; k < 1000000; k++) printf "*(int *)(s + %d)\n", 40 * k + 20
}' > many
"$PROGRAM" records.h many > out
test "$(grep -c '^  1\. s->items\[[0-9]*\]\.half\[1\]$' out)" = 1000000
tail -n 3 out | grep -qF 's->items[999999].half[1]'

awk 'BEGIN {
  print "struct link *p;"
  for (k = 1; k <= 200; k++) printf "p - %d : 4\n", 8 * k + 8
}' > back
"$PROGRAM" records.h back > out
test "$(grep -c '^  1\. container_of(p, struct r[0-9]*, link)->id$' out)" = 200

awk 'BEGIN {
  for (f = 0; f < 1000; f++) {
    printf "void f%d(long s /* points to struct scene */) {\n", f
    for (k = 0; k < 200; k++) printf "  *(int *)(s + %d) = 0;\n", 40 * k + 20
    print "}"
  }
}' > many.c
"$PROGRAM" --rewrite records.h many.c > out
test "$(grep -c '^  ((struct scene \*)s)->items\[[0-9]*\]\.half\[1\] = 0;$' out)" = 200000

awk 'BEGIN {
  printf "struct link *p; long last = "
  for (k = 0; k < 2000; k++) printf "*(long *)("
  printf "(long)p"
  for (k = 0; k < 2000; k++) printf " + 8)"
  print ";"
}' > chain.c
"$PROGRAM" --rewrite records.h chain.c > out
test "$(sed 's/->prev//g' out)" = 'struct link *p; long last = *(long *)&p;'
