// What the directives among the records do to a list's answers.
import server/scenarios { CommandResult, run_command }
import ./main { printed, with_records }

test "a Windows header packs the records up to poppack.h" with scenarios {
  header = `
    #include <stdint.h>
    #include <pshpack1.h>
    struct h { char k; int n; };
    #include <poppack.h>
    struct g { char k; int n; };
    `
  with_records(header, () => {
    expect printed("struct h *p;\n*(int *)(p + 1)\nstruct g *q;\n*(int *)(q + 4)") == """
      2: *(int *)(p + 1)
        1. p->n
           int, the right width
      4: *(int *)(q + 4)
        1. q->n
           int, the right width
      """
  })
}

test "packing headers and pragmas share one stack" with scenarios {
  header = `
    #pragma pack(1)
    #include "sdk/PshPack2.h"
    struct h { char k; int n; };
    #pragma pack(pop)
    struct g { char k; int n; };
    `
  with_records(header, () => {
    expect printed("struct h *p;\n*(int *)(p + 2)\nstruct g *q;\n*(int *)(q + 1)") == """
      2: *(int *)(p + 2)
        1. p->n
           int, the right width
      4: *(int *)(q + 1)
        1. q->n
           int, the right width
      """
  })
}

test "a pop with nothing pushed is refused as that" with scenarios {
  with_records("#include <poppack.h>\nstruct s \{ char c; int x; };\n", () => {
    expect run_command("r.h", input: "struct s *p;\np + 4 : 4\n")
      == CommandResult { exit_code: 2, stderr: "fieldpath: r.h:1:2: nothing was pushed\n" }
  })
}

test "a packing directive among a typedef's parameters is followed" with scenarios {
  header = """
    typedef void (*cb)(int a,
    #pragma pack(1)
      int b);
    struct s \{ char c; int x; };
    """
  with_records(header, () => {
    expect printed("struct s *p;\np + 1 : 4\n") == """
      2: p + 1 : 4
        1. p->x
           int, the right width
      """
  })
}

test "a packing directive among a member's parameters stops the run" with scenarios {
  header = `
    struct s { char c; void (*run)(int a,
    #pragma pack(1)
      int b); int x; };
    `
  input = """
    struct s *p;
    p + 8 : 8
    """
  with_records(header, () => {
    outcome = run_command("r.h", input: "{input}\n")
    expect outcome.exit_code == 2
    expect outcome.stderr
      == "fieldpath: r.h:2:2: the packing can't change among a record's members\n"
    expect outcome.stdout == ""
  })
}

test "a comment on a #define's line may go on to the next" with scenarios {
  header = """
    #define N 4 /* the count,
       at most */
    #define M /* of the
       rows */ 2
    struct s \{ short a[M]; int b[N]; int z; };
    """
  with_records(header, () => {
    expect printed("struct s *p;\np + 8 : 4\np + 20 : 4\n") == """
      2: p + 8 : 4
        1. p->b[1]
           int, the right width
      3: p + 20 : 4
        1. p->z
           int, the right width
      """
  })
}

test "a directive in the rest of a comment isn't followed" with scenarios {
  header = """
    #include <stdint.h> /* this used to have
    #include <pshpack1.h> */
    struct s \{ char a; int b; };
    """
  with_records(header, () => {
    expect printed("struct s *p;\np + 4 : 4\n") == """
      2: p + 4 : 4
        1. p->b
           int, the right width
      """
  })
}
