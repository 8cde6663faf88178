// What's a base in a source: marks, loads and chains of pointers.
import server/scenarios { run_command }
import ./main { with_records }
import ./rewrite { in_function, rewritten }
import ./samples { connection }

test "a marked integer is a base" with scenarios {
  input = """
    __int64 __fastcall sub_401000(__int64 a1 /* points to struct conn */, int a2)
    \{
      *(_DWORD *)(a1 + 4) = 0;
      *(_DWORD *)(a1 + 52) = 1065353216;
      sub_402000(a1 + 20);
      return *(_DWORD *)(a1 + 4LL * a2 + 20) >> 1;
    }
    """
  with_records(connection, () => {
    outcome = run_command("--rewrite r.h", input: "{input}\n")
    expect outcome.exit_code == 0 and outcome.stderr == ""
    expect outcome.stdout.strip_suffix("\n") == """
      __int64 __fastcall sub_401000(__int64 a1 /* points to struct conn */, int a2)
      \{
        ((struct conn *)a1)->flags = 0;
        *(_DWORD *)&((struct conn *)a1)->rate = 1065353216;
        sub_402000(a1 + 20);
        return *(_DWORD *)&((struct conn *)a1)->ready[a2] >> 1;
      }
      """
  })
}

test "a marked pointer is a base, except where it's hidden" with scenarios {
  input = """
    uint FUN_00101139(uint *param_1 /* points to struct conn */, uint k)
    \{
      param_1[1] = 0;
      \{
        char *param_1 = name();
        *(uint *)(param_1 + 4) = 0;
      }
      return param_1[(long)k + 4];
    }
    """
  with_records(connection, () => {
    outcome = run_command("--rewrite r.h", input: "{input}\n")
    expect outcome.exit_code == 0 and outcome.stderr == ""
    expect outcome.stdout.strip_suffix("\n") == """
      uint FUN_00101139(uint *param_1 /* points to struct conn */, uint k)
      \{
        ((struct conn *)param_1)->flags = 0;
        \{
          char *param_1 = name();
          *(uint *)(param_1 + 4) = 0;
        }
        return *(uint *)&((struct conn *)param_1)->ready[(long)k - 1];
      }
      """
  })
}

test "a mark that names no record stops the run" with scenarios {
  input = """
    int first(struct conn *c) \{ return *(int *)c; }
    int second(long a1 /* points to struct con */) \{ return *(int *)(a1 + 16); }
    """
  with_records(connection, () => {
    outcome = run_command("--rewrite r.h", input: "{input}\n")
    expect outcome.exit_code == 2
    expect outcome.stdout == ""
    expect outcome.stderr == "fieldpath: -:2:17: \"struct con\" isn't a known record\n"
  })
}

test "a 32-bit target has 32-bit bases" {
  start = "f(int a /* points to struct conn */, uint k) \{"
  expect rewritten("{start} *(int *)(a + 4*k + 12); }", target: :i386).output.utf8_lossy()
    == "{start} ((struct conn *)a)->ready[k - 1]; }"
}

test "a loaded pointer is a base, to any depth" with scenarios {
  input = """
    int peek(struct conn *c, long i) \{
      *(int *)((long)c + 4L * *(int *)((long)c + 16) + 16) = *(short *)(*(long *)((long)c + 8) + 4);
      return *(char *)(**(long **)(*(long *)((long)c + 8) + 8) + i);
    }
    """
  with_records(connection, () => {
    outcome = run_command("--rewrite r.h", input: "{input}\n")
    expect outcome.exit_code == 0 and outcome.stderr == ""
    expect outcome.stdout.strip_suffix("\n") == """
      int peek(struct conn *c, long i) \{
        c->ready[c->n - 1] = c->peer->port;
        return c->peer->out->data[i];
      }
      """
  })
}

test "a load is a base just if it's a pointer to something that has a layout" {
  for (body, wanted) in [
    ("*(int *)*(_QWORD *)(a + 8)", "((struct conn *)a)->peer->id"),
    ("(*(int **)((char *)c + 8))[0]", "c->peer->id"),
    (
      "(*(short **)((char *)c + 8))[i * 8]",
      "(*(short **)&c->peer)[i * 8] | part of int, 2 of its 4 bytes; i counts struct peer (16 bytes)",
    ),
    ("**(uint **)((char *)c + 8)", "*(uint *)&c->peer->id"),
    ("*(char *)(*(long *)(((long *)n)[4]) + i)", "(*n->rows)[i]"),
    ("((char ***)n)[4][k][0]", "*n->rows[k]"),
    ("*(char *)(((long *)n)[5] + **(long **)((long)n + 32))", "(*n->rows)[n->size]"),
    ("*(int *)(((long *)n)[2] + 4)", "*(int *)(*(long *)&n->any + 4)"),
    ("*(int *)(((long *)n)[3] + 4)", "*(int *)(*(long *)&n->other + 4)"),
    ("*(int *)(((long *)n)[5] + 4)", "*(int *)(n->size + 4)"),
    ("*(short *)((char *)c->peer + 4)", "c->peer->port"),
    ("*(short *)(*(long *)&c->peer + 4)", "c->peer->port"),
    (
      "((long *)((long *)n)[*(char *)c])[5]",
      "n->kids[*(char *)c]->size | part of int, 1 of its 4 bytes",
    ),
    (
      "*(int *)(*(volatile long *)((long)c + 8))",
      "*(int *)(*(volatile long *)((long)c + 8)) | left as it is: its address has a side effect | left as it is: it's volatile",
    ),
  ] {
    expect in_function(body) == wanted
  }
}

test "loads of one path are one base" {
  code = "*(int *)(((long *)((long *)n)[i])[6] + 56)"
  why = each(
    "*(short *)(*(char **)(*(long *)(8*i + (long)n) + 48) + 60)",
    "((short *)n->kids[i]->conn)[30]",
  )
  expect in_function("{code}, {why}") == "n->kids[i]->conn->u.err.code, n->kids[i]->conn->u.err.why"
  expect in_function("{code}, {why.replace("i]", "k]").replace("*i", "*k")}").contains(" | ")
}

test "a chain of pointers can be longer than a list could nest" {
  chain = "*(long *)(".repeat(400) + "(long)n" + " + 8)".repeat(400)
  expect in_function(chain) == "*(long *)&n" + "->kids[1]".repeat(400)
}

test "an access whose address is taken can be part of another's address" {
  for (body, wanted) in [
    ("*(uint *)&((int *)c)[5 + *(int *)c]", "*(uint *)&c->ready[c->fd]"),
    ("*(short *)&((int **)c)[1][1]", "c->peer->port"),
    (
      "*(int *)(&((char *)c)[20 + 4 * *(char *)c] + 4)",
      "c->ready[(*(char *)c) + 1] | part of int, 1 of its 4 bytes",
    ),
  ] {
    expect in_function(body) == wanted
  }
}
