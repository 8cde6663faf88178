// Records that the tests of both lists and rewrites use.

pub const connection = `
  struct buf { char *data; int len, cap; };
  struct peer { int id; short port; struct buf *out; };
  struct conn {
    int fd;
    unsigned flags;
    struct peer *peer;
    int n;
    int ready[8];
    float rate;
    union { struct { int code; short why; } err; struct { int got, want; } io; } u;
  };
  `
