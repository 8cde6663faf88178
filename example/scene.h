struct link { struct link *next, *prev; };

struct shape {
  char kind;
  int id;
  union {
    struct { float radius; short slices; } ball;
    struct { float width, height; } box;
  };
  float corners[3][2];
};

struct scene {
  long frame;
  struct shape shapes[64];
  struct link queue;
};
