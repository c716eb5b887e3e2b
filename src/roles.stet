// Decides which marks the script makes helpers, from `keep`, `helper` and the methods that they're
// in. A role that's still unstated after that is left to lookahead.helpers.
//
// A method's result is made by several lines, one in each method that passes it on. The outermost
// is the mark's own line. Any other mark has just its own.
import ./syntax { Role }

// Where a line stands. A call as a whole has a role too.
pub type Context = top_level | call(Role)

// What a mark's lines have said about it so far, from its own line inward.
pub type Wish =
  | settled(Role)                    // Its own line has decided.
  | open(Role)                       // This holds unless a line further in has a word.
  | overruled(from: Role, to: Role)  // It was open, and such a line has decided.

// What a mark's own line makes of it. `word` is the `keep` or `helper` that the line begins with.
pub table wish_for(context: Context, is_named: Bool, word: Role) -> Wish {
  :call(:helper) | _     | _                => :settled(:helper)
  _              | _     | :kept or :helper => :settled(word)
  :top_level     | _     | :unstated        => :open(:unstated)
  :call(_)       | true  | :unstated        => :settled(:helper)
  // Nothing can use a mark that has no name, so it's there to be seen, as the call's results are.
  :call(role)    | false | :unstated        => :open(role)
}

// Takes in the next line that makes a result. The outermost word holds.
pub fn Wish.after(self, word: Role) -> Wish {
  if self is :open(role) and word != :unstated { :overruled(role, word) } else { self }
}

pub fn Wish.role(self) -> Role {
  match self {
    :settled(role) | :open(role) | :overruled(_, role) => role
  }
}

// A word further in holds for the one result, and never for the calls that make it.
fn Wish.role_on_own_line(self) -> Role {
  match self {
    :settled(role) | :open(role) | :overruled(role, _) => role
  }
}

// Returns the context of a method's body, from the line that uses it and the wishes for its
// results. A call is only a helper if all of its results are. With none, it goes as an unnamed mark
// would.
pub fn inside_call(context: Context, word: Role, results: [Wish]) -> Context {
  if results.is_empty() { return :call(wish_for(context, false, word).role()) }
  roles = results.map(wish => wish.role_on_own_line())
  :call(roles.first_where(role => role != :helper) else Role.helper)
}
