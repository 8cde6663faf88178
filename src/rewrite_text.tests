// What a rewrite keeps of a source's text, and how a replacement fits into it.
import server/scenarios { run_command }
import ./main { with_records }
import ./rewrite { in_function, rewritten }
import ./samples { connection }

test "a source's accesses are replaced, and its comments and strings aren't" with scenarios {
  input = """
    // *(int *)((char *)c + 16) is the count
    int count(struct conn *c) \{
      *(unsigned int *)((char *)c + 4) |= 1u;
      puts("*(int *)((char *)c + 16)");
      if ( *(int *)c < 0 )\treturn *(int *)((long)c + 0x10);
      return *(int *)(c + 1) + c->n;
    }
    """
  with_records(connection, () => {
    outcome = run_command("--rewrite r.h", input: "{input}\n")
    expect outcome.exit_code == 0 and outcome.stderr == ""
    expect outcome.stdout.strip_suffix("\n") == """
      // *(int *)((char *)c + 16) is the count
      int count(struct conn *c) \{
        c->flags |= 1u;
        puts("*(int *)((char *)c + 16)");
        if ( c->fd < 0 )\treturn c->n;
        return c[1].fd + c->n;
      }
      """
  })
}

test "a 32-bit source keeps its line ends, and its paths reach enclosing records" with scenarios {
  header = `
    struct link { struct link *next; };
    struct task { long id; short state; struct link link; };
    `
  input = """
    int f(int a1 /* points to struct link */)
    \{
      *(_WORD *)(a1 - 4) = 2;
      return *(int *)(*(_DWORD *)a1 - 8);
    }
    """
  with_records(header, () => {
    outcome = run_command("--rewrite --target i386 r.h", input: "{input}\n".replace("\n", "\r\n"))
    expect outcome.exit_code == 0
    expect outcome.stderr == ""
    wanted = """
      int f(int a1 /* points to struct link */)
      \{
        container_of(((struct link *)a1), struct task, link)->state = 2;
        return container_of(((struct link *)a1)->next, struct task, link)->id;
      }
      """
    expect outcome.stdout == "{wanted}\n".replace("\n", "\r\n")
  })
}

test "every byte outside an access is kept" {
  start = concat(["\u{feff}struct conn *c;\r\n/* ", [0xff, 0xc3], " é */ \\\r\n"])
  end = concat(["\\\n;\r#define N *(int *)c\n", [0], "\"*(int *)c", [0xe9], "\""])
  done = rewritten(concat([start, "((in\\\nt *) /* gone */\nc)[é + 5]", end]))
  expect done.output == concat([start, "c->ready[é]", end])
}

test "a comment inside an access goes with it, unless it's in a piece that's kept" {
  expect in_function("*(int * /* a */)(/* b */ c) /* c */") == "c->fd /* c */"
  expect in_function("((uint * /* a */)c)[5 /* b */ + (i /* c */ & 3)]")
    == "*(uint * /* a */)&c->ready[i /* c */ & 3]"
}

test "a replacement doesn't join what's beside it, and may hold others" {
  for (body, wanted) in [
    ("return*(int *)c", "return c->fd"),
    (
      "i/p[0] + p[0]++ + p[1]++",
      "i/ *(uint *)&((struct conn *)p)->fd + (*(uint *)&((struct conn *)p)->fd)++ + ((struct conn *)p)->flags++",
    ),
    ("*(int *)(c)OR 1", "c->fd OR 1"),
    ("*(int *)&((char *)c)[16]", "c->n"),
    ("((int *)m)[6 + 5 * *(int *)c]", "m->m[c->fd][c->fd]"),
  ] {
    expect in_function(body) == wanted
  }
}
