// Which branch of an #if each token of a source is in.

// `outer` is the branch that it's in. `end` is a token's position, once its end has been read.
data Branch { outer: Size?, end: Size? = none, is_guard: Bool = false }

// From the token at `start`, the source is in this branch, or in none.
data Stretch { start: Size, branch: Size? }

pub type Branches {
  all: List<Branch> = [],
  stretches: List<Stretch> = [Stretch { start: 0, branch: none }],
}

pub fn Branches.new() -> Branches { Branches {} }

// Follows a directive that's before the token at `position`. #else and #elif end one branch and
// start another.
pub fn Branches.follow(edit self, keyword: Str, position: Size) {
  is_else = keyword.starts_with("el")
  if (is_else or keyword == "endif") and @innermost() is some(ended) {
    @all[ended].end = position
    @stretches.push(Stretch { start: position, branch: @all[ended].outer })
  }

  if is_else or keyword.starts_with("if") {
    @all.push(Branch { outer: @innermost() })
    @stretches.push(Stretch { start: position, branch: @all.size - 1 })
  }
}

// Notes that the open branch starts like `#ifndef A_H` and `#define A_H`. That's no guard inside
// any other kind of branch, since the outer one may leave the whole header out.
pub fn Branches.note_guard(edit self) {
  open = @innermost() else panic("an #ifndef has just been followed")
  @all[open].is_guard = @all[open].outer is not some(outer) or @all[outer].is_guard
}

// Whether the directives that have been followed so far leave a branch open.
pub fn Branches.is_open(self) -> Bool { @innermost() is not none }

fn Branches.innermost(self) -> Size? { @stretches[@stretches.size - 1].branch }

// Returns where the branch ends, if a token is in one.
pub fn Branches.end(self, position: Size) -> Size? { @all[try @branch(position)].end }

// Whether a token is in a branch that may never be compiled. What a guard leaves out has been
// compiled already.
pub fn Branches.may_leave_out(self, position: Size) -> Bool {
  @branch(position) is some(branch) and not @all[branch].is_guard
}

fn Branches.branch(self, position: Size) -> Size? {
  @stretches[@stretches.partition_point(each => each.start <= position) - 1].branch
}
