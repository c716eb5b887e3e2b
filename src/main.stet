// compass FILE
//
// Exits with 1 if the construction has a mistake or stops, with 2 if the command line is wrong or a
// file can't be read, and with 3 if the output was lost.
import cli
import io
import system
import ./captions
import ./clip { Clip, StepNumber }
import ./drawing
import ./expand
import ./figure
import ./svg
import ./syntax { Method, Mistake, Script }

type Speed = F64 where 0.01 <= it <= 100.0, "has to be from 0.01 to 100"

// Animates a construction with compass and straightedge, as an SVG.
data Options {
  file: cli.FileOrDash,     // the construction, or - for standard input
  out: cli.File?,           // save to this file, and print nothing
  methods: List<cli.File>,  // read more methods from this file
  steps: Bool,              // list the numbered steps as text, in place of the animation
  speed: Speed = 1.0,       // play this many times as fast
  once: Bool,               // stop at the finished picture, and don't repeat
  from: StepNumber?,        // start at this step, with the figure so far in place
  to: StepNumber?,          // end after this step
}
  where not (from is some(first) and to is some(last) and first > last),
    "--from is greater than --to"

Options is cli.Cli {
  file as "FILE",
  out as "-o --out FILE",
  methods as "-m --methods FILE",
  from as "--from N",
  to as "--to N"
}

type Failure = stopped(Text) | bad_input(Text) | output_lost(Text)

// Reads standard input if there's no file.
fn read_script(file: cli.File?, out: cli.File?) -> Script {
  name: Text = file?.text() else "-"
  bytes = read_input(file, out) catch io.Error(e) { fail Failure.bad_input("{e}") }
  text = bytes.into_text() else fail Failure.bad_input("{name} isn't UTF-8 text")
  syntax.parse(name, text)
}

fn read_methods(file: cli.File, out: cli.File?) -> List<Method> {
  script = read_script(file, out)
  if script.statements.first() is some(statement) {
    fail statement.location.mistake("a file of methods can't have steps of its own")
  }

  script.methods
}

fn read_input(file: cli.File?, out: cli.File?) -> List<u8> {
  if file is some(named) {
    refuse_to_overwrite(io.stat(named.path()), named.text(), out)
    return io.reader(named.path()).read_all()
  }

  redirected = io.open_stdin() else return io.read_stdin()
  refuse_to_overwrite(redirected.stat(), "the file on standard input", out)
  redirected.read_all()
}

fn refuse_to_overwrite(input: io.Stat?, name: Str, out: cli.File?) {
  (some(source), some(target)) = (input, out) else return
  if io.stat(target.path()) is some(existing) and existing.is_same_file(source) {
    fail Failure.bad_input("the output would overwrite {name}")
  }
}

fn run(options: Options) {
  var script = read_script(options.file.file(), options.out)
  for file in options.methods { script.methods.append(read_methods(file, options.out)) }

  plan = expand.expand(script)
  if plan.steps.is_empty() {
    fail Failure.stopped("{options.file.text()} has no steps to draw")
  }

  clip = Clip.of(plan, options.from, options.to) else fail Failure.bad_input(
    "the construction has only {plan.steps.size.with_noun("step", "steps")}"
  )

  figure = figure.construct(plan)

  // There's nothing to show of steps that all come after a stop.
  if clip.first <= figure.objects.size {
    marks = drawing.draw(plan, figure)
    output = if options.steps {
      captions.listing(plan, marks, clip)
    } else {
      svg.animation(plan, figure, marks, svg.Options {
        title: script.title,
        speed: options.speed,
        repeats: not options.once,
        clip,
      })
    }

    io.save_or_print(options.out?.path(), add => add(output)) catch e {
      fail Failure.output_lost("the output was lost: {e}")
    }
  }

  if figure.stop is some(stop) {
    id = figure.objects.size
    reason = captions.explanation(plan, figure, stop) + plan.trail(plan.steps[id].call)
    hint = if stop == :both_fit { ". {syntax.how_to_choose()}" } else { "" }
    fail Failure.stopped(
      "{plan.steps[id].location.text()}: stopped at step {id + 1}: {reason}{hint}"
    )
  }
}

fn report(exit_code: u8, message: Str) -> u8 {
  io.report(exit_code, "compass: {system.unquoted_line(message)}")
}

fn main() -> u8 {
  options = cli.read<Options>("compass") catch e { return cli.report(e) }
  run(options) catch e {
    return match e {
      Mistake(mistake) => report(1, "{mistake.location.text()}: {mistake.message}")
      Failure(:stopped(message)) => report(1, message)
      Failure(:bad_input(message)) => report(2, message)
      Failure(:output_lost(message)) => report(3, message)
    }
  }

  0
}
