// Generates constructions. A sketch refers to objects by position and never by name, so it says
// what a script should mean without sharing the way that the script's names are looked up.
import random { Rng }
import ./clip { Clip }
import ./figure { construct }
import ./geometry { Extent }
import ./helpers { plan_of }
import ./plan { Plan }
import ./syntax { Choice, Role, Rule }

// A seed stands in for the lines, which generated lists seldom arrange into methods that get used.
pub data Recipe { seed: u32, length: Length }
type Length = Int where 0 <= it <= 25

// The position of a name among its block's slots.
pub type SlotId = Int
pub data Slot { name: Text, kind: Kind }
pub type Kind = point | straight | circle

pub type Move =
  | point(F64, F64)
  | point_on(SlotId, F64)
  | straight(Extent, SlotId, SlotId)
  | circle(SlotId, SlotId, SlotId)
  | over_half(SlotId, SlotId, SlotId)
  | short_of(SlotId, SlotId, SlotId?)
  | across(SlotId, SlotId)
  | like(SlotId, SlotId)
  | cross(SlotId, SlotId, Choice<SlotId>?)
  | call(method: Int, arguments: List<SlotId>)

// A line names the slots in `gives`, and has a caption if it mentions any.
pub data Line {
  role: Role = :unstated,
  gives: List<SlotId>,
  move: Move,
  mentions: List<SlotId> = [],
}

// A method, or the top level. A method's first slots are its parameters, and it has a heading of
// its own if it mentions any.
pub data Block {
  slots: List<Slot>,
  parameter_count: Int = 0,
  lines: List<Line> = [],
  results: List<SlotId> = [],
  mentions: List<SlotId> = [],
}

pub data Sketch { methods: List<Block> = [], main: Block }

// Every block draws on the same few names, so most mean different things in different blocks.
const names: List<Text> = ["A", "B", "C", "P", "Q", "P1", "A'", "c", "d", "l"]

// Methods that use methods multiply their steps.
const max_steps = 70

// A line that would stop the construction is left out, unless it's the last, so that constructions
// get long and some of them stop.
pub fn generated(recipe: Recipe) -> Plan { sketched(recipe).plan() }

// Any of a plan's steps, up to one that stops it, can begin a clip.
pub fn any_clip(plan: Plan, seed: u32) -> Clip {
  var rng = random.new(u64(seed))
  first = rng.below(min(construct(plan).objects.size + 1, plan.steps.size))
  Clip { first, end: rng.between(first + 1, plan.steps.size) }
}

// With `can_stop`, no line is left out for what the code under test makes of it.
pub fn sketched(recipe: Recipe, can_stop: Bool = false) -> Sketch {
  var rng = random.new(u64(recipe.seed)), sketch = Sketch { main: opening() }
  for _ in 0..min(rng.below(4), recipe.length) { sketch.add_method(edit rng, can_stop) }
  for at in 0..recipe.length {
    var longer = copy sketch
    longer.main.add_line(edit rng, sketch.methods)
    if longer.is_usable(can_stop or at == recipe.length - 1) { sketch = longer }
  }

  sketch
}

// Three points and two circles, in slots 0 to 4.
fn opening() -> Block {
  Block {
    slots: ["A", "B", "c", "d", "C"].map(name => Slot {
      name,
      kind: if name is "c" | "d" { :circle } else { :point },
    }),
    lines: [
      Line { gives: [0], move: :point(0.0, 0.0) },
      Line { gives: [1], move: :point(4.0, 0.0) },
      Line { gives: [2], move: :circle(0, 0, 1) },
      Line { gives: [3], move: :circle(1, 1, 0) },
      Line { gives: [4], move: :cross(2, 3, Choice { rule: :upper, points: [] }) },
    ],
  }
}

fn Sketch.is_usable(self, can_stop: Bool) -> Bool {
  plan = @plan()
  plan.steps.size <= max_steps and (can_stop or construct(plan).stop is none)
}

// Each line of the method is tried on the opening's objects, though other calls may still stop.
fn Sketch.add_method(edit self, edit rng: Rng, can_stop: Bool) {
  var arguments: List<SlotId> = [0, 1] + rng.sample([2, 4], rng.below(3))
  rng.shuffle(edit arguments)
  var method = Block { slots: [], parameter_count: arguments.size }, main = opening()
  for argument in arguments { _ = method.add_slot(edit rng, main.slots[argument].kind) }
  main.lines.push(Line { gives: [], move: :call(@methods.size, arguments) })

  for _ in 0..rng.between(2, 9) {
    var longer = copy method
    longer.add_line(edit rng, @methods)
    if Sketch { methods: @methods + [longer], main }.is_usable(can_stop) { method = longer }
  }

  locals = method.lines.flat_map(line => line.gives)
  method.results = rng.sample(locals, min(locals.size, rng.below(3)))
  method.mentions = method.any_mentions(edit rng, 0.5)
  @methods.push(method)
}

fn Block.add_line(edit self, edit rng: Rng, methods: [Block]) {
  move = @any_move(edit rng, methods)
  is_named = rng.chance(0.8)
  kinds: List<Kind> = match move {
    :point(_, _) | :point_on(_, _) => [:point]
    :cross(_, _, _) => List.filled(rng.between(1, 2), Kind.point)
    _ if not is_named => []
    :call(method, _) => methods[method].results.map(slot => methods[method].slots[slot].kind)
    :straight(_, _, _) => [:straight]
    else => [:circle]
  }

  gives = kinds.map(kind => @add_slot(edit rng, kind))
  mentions = @any_mentions(edit rng, 0.3)
  role: Role = if rng.chance(0.6) { :unstated } else if rng.chance(0.5) { :kept } else { :helper }
  @lines.push(Line { role, gives, move, mentions })
}

fn Block.any_mentions(self, edit rng: Rng, chance: F64) -> List<SlotId> {
  if not rng.chance(chance) { return [] }
  List.filled_by(rng.between(1, 2), _ => rng.below(@slots.size))
}

const shapes: List<Kind> = [:straight, :circle]

fn Block.any_move(self, edit rng: Rng, methods: [Block]) -> Move {
  (a, b) = @any_pair(edit rng, [:point])
  other = @any_slot(edit rng, [:point])
  match rng.below(22) {
    0 => :point(F64(rng.below(9)), F64(rng.below(7)))
    1..=4 | 17..=19 if @has(shapes) => {
      (first, second) = @any_pair(edit rng, shapes)
      rule = Rule.all.get(rng.below(Rule.all.size + 4)) else return :cross(first, second, none)
      :cross(first, second, Choice { rule, points: copy [a, b][..rule.point_count] })
    }
    5..=7 if not methods.is_empty() => {
      method = rng.below(methods.size)
      parameters = methods[method].slots[..methods[method].parameter_count]
      if not parameters.all(slot => @has([slot.kind])) { return :circle(a, a, b) }
      :call(method, parameters.map(slot => @any_slot(edit rng, [slot.kind])))
    }
    12 => :over_half(other, a, b)
    13 => :short_of(a, b, if rng.chance(0.5) { none } else { some(other) })
    14 | 15 if @has([:straight]) => :across(a, @any_slot(edit rng, [:straight]))
    16 if @has([:circle]) => :like(a, @any_slot(edit rng, [:circle]))
    20 if @has([:circle]) =>
      :point_on(@any_slot(edit rng, [:circle]), 15.0 * F64(rng.between(-9, 30)))
    21 if @has([:straight]) => {
      :point_on(@any_slot(edit rng, [:straight]), F64(rng.between(-4, 8)) / 4.0)
    }
    1 | 5 | 8 | 9 | 14 | 15 => :straight(Extent.all[rng.below(Extent.all.size)], a, b)
    else => :circle(if rng.chance(0.6) { a } else { other }, a, b)
  }
}

fn Block.has(self, kinds: [Kind]) -> Bool { @slots.any(slot => kinds.has(slot.kind)) }

fn Block.any_slot(self, edit rng: Rng, kinds: [Kind]) -> SlotId {
  loop {
    slot = rng.below(@slots.size)
    if kinds.has(@slots[slot].kind) { return slot }
  }
}

// The two are seldom the same.
fn Block.any_pair(self, edit rng: Rng, kinds: [Kind]) -> (SlotId, SlotId) {
  first = @any_slot(edit rng, kinds)
  tries = List.filled_by(3, _ => @any_slot(edit rng, kinds))
  (first, tries.first_where(slot => slot != first) else first)
}

fn Block.add_slot(edit self, edit rng: Rng, kind: Kind) -> SlotId {
  free = names.filter(name => @slots.all(slot => slot.name != name))
  @slots.push(Slot { name: rng.choice(free) else "x{@slots.size}", kind })
  @slots.size - 1
}

pub fn Sketch.plan(self) -> Plan { plan_of(@script()) }

pub fn Sketch.script(self) -> Text {
  var text = @main.body()
  for at, method in @methods {
    parameters = method.names_of(List.filled_by(method.parameter_count, slot => slot))
    results = if method.results.is_empty() { "" } else { " -> {method.names_of(method.results)}" }
    heading = method.caption(method.mentions)
    text.add("method m{at}({parameters}){results}{heading} \{\n{method.body()}}\n")
  }

  text
}

fn Block.names_of(self, slots: [SlotId], separator: Str = ", ") -> Text {
  slots.map(slot => @slots[slot].name).join(separator)
}

fn Block.caption(self, mentions: [SlotId]) -> Text {
  if mentions.is_empty() { "" } else { " \"See \{{@names_of(mentions, "}, \{")}}\"" }
}

fn Block.body(self) -> Text {
  var text = ""
  for line in @lines {
    if line.role == :kept { text.add("keep ") }
    if line.role == :helper { text.add("helper ") }
    if not line.gives.is_empty() { text.add("{@names_of(line.gives)} = ") }
    text.add(match line.move {
      :point(x, y) => "point({x}, {y})"
      :point_on(shape, at) => "point({@names_of([shape])}) at {at}"
      :straight(extent, a, b) => "{extent.name}({@names_of([a, b])})"
      :circle(center, from, to) if center == from => "circle({@names_of([center, to])})"
      :circle(center, from, to) => "circle({@names_of([center, from, to])})"
      :over_half(center, a, b) => "circle({@names_of([center])}) over half {@names_of([a, b], " ")}"
      :short_of(center, a, b) => {
        "circle({@names_of([center])}) short of {@names_of([a, b].filter_map(it => it), " ")}"
      }
      :across(center, shape) => "circle({@names_of([center])}) across {@names_of([shape])}"
      :like(center, circle) => "circle({@names_of([center])}) like {@names_of([circle])}"
      :cross(a, b, none) => "intersect({@names_of([a, b])})"
      :cross(a, b, some(choice)) => {
        "intersect({@names_of([a, b])}) {choice.rule.words} {@names_of(choice.points, " ")}"
      }
      :call(method, arguments) => "m{method}({@names_of(arguments)})"
    })

    text.add("{@caption(line.mentions)}\n")
  }

  text
}

test "generated constructions carry out every kind of step, and stop in every common way" {
  var seen = Set<Text>()
  for seed in 0..200 {
    plan = generated(Recipe { seed: u32(seed), length: Length(6 + seed % 14) })
    figure = construct(plan)
    seen.add(if figure.stop is some(stop) { "{stop}".cut('(').0 } else { "finished" })
    for id, step in plan.steps[..figure.objects.size] {
      if step.action is :intersect(_, _, pick) {
        seen.add(if pick is :chosen(choice) { choice.rule.name } else { "{pick}" })
      }

      if step.action is :circle(_, width) { seen.add("{width}".cut('(').0) }
      if step.action is :point_on(shape, _) {
        seen.add("on a {plan.steps[shape].action}".cut('(').0)
      }

      if plan.notes.has(id) { seen.add("caption") }
      call = plan.calls[step.call else continue]
      if call.parent is some(parent)
          and plan.calls[..parent].any(it => it.method == plan.calls[parent].method) {
        seen.add("a method inside a repeated one")
      }
    }
  }

  for kind in ["new", "first", "caption", "a method inside a repeated one"] {
    expect seen.has(kind)
  }

  for width in ["between", "over_half", "short_of", "across", "like"] { expect seen.has(width) }
  expect seen.has("on a straight") and seen.has("on a circle") and seen.has("off_shape")
  for rule in Rule.all { expect seen.has(rule.name) }
  for end in ["finished", "miss", "overlap", "same_point", "none_fits", "both_fit", "no_crossing"] {
    expect seen.has(end)
  }
}
