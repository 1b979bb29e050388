// rankmark OBJECTS CAPTURES --budget SIZE --out FOLDER [--mirror FILE [--copy-limit SIZE]]
import cli
import codec
import cores
import io
import settings
import system
import ./archive { Archive, Mirror, Names }
import ./lists
import ./names/pages { name_of }
import ./plain_reader { InvalidInput }
import ./plan { Plan }
import ./quick_reader
import ./reading { Mistake }
import ./saving
import ./source { Sources }
import ./steps { Steps }
import ./survey { Survey }
import ./update
import ./update_lists { NamedSteps }

claim never uses files except [files.read, saving.save_lists]
claim never uses saving.save_lists except [run]

// Chooses the web captures that fit a storage budget, in order of rank.
data Options {
  objects: cli.File,   // a line for each object: NAME SIZE [NEEDED-OBJECT...]
  captures: cli.File,  // a line for each capture, highest rank first: NAME ROOT-OBJECT...
  budget: Text,        // the bytes available, such as 5000, 1.5GB or 2TiB
  out: cli.File,       // a new or empty folder for the keep and evict lists
  mirror: cli.File?,   // a line for each object that the mirror holds now: NAME SIZE
  copy_limit: Text?,   // the most bytes to copy to the mirror in this run
} where copy_limit is none or mirror is not none, "--copy-limit needs --mirror"

Options is cli.Cli {
  objects as "OBJECTS",
  captures as "CAPTURES",
  budget as "-b --budget SIZE",
  out as "-o --out FOLDER",
  mirror as "--mirror FILE",
  copy_limit as "--copy-limit SIZE"
}

table Cause     | exit_code: u8 {
  invalid_input | 1
  read_failed   | 2
  limit_too_low | 2
  write_failed  | 3
}

type Failure { cause: Cause, message: Text }

// The first would use up a pipe, and leave nothing of it for the second.
fn refuse_if_same(first: cli.File, second: cli.File, labels: Str) {
  are_same = io.is_same_file(first.path(), second.path()) catch error {
    fail Failure { cause: :read_failed, message: error.unquoted() }
  }

  if are_same {
    fail Failure { cause: :read_failed, message: "{labels} have to be different files" }
  }
}

fn open_inputs(options: Options, small_size: Int) -> Sources {
  Sources {
    objects: source.open(options.objects.path(), small_size),
    captures: source.open(options.captures.path(), small_size),
    mirror: options.mirror.map(mirror => source.open(mirror.path(), small_size)),
  }
}

fn read_archive(options: Options) -> Archive {
  refuse_if_same(options.objects, options.captures, "OBJECTS and CAPTURES")
  if options.mirror is some(mirror) {
    refuse_if_same(options.objects, mirror, "OBJECTS and --mirror")
    refuse_if_same(options.captures, mirror, "CAPTURES and --mirror")
  }

  tuning = quick_reader.Tuning { seed: Random.bytes(8).load_le64(0) }
  reading.read(open_inputs(options, tuning.piece_size), tuning) catch e {
    fail match e {
      io.Error(error) => Failure { cause: :read_failed, message: error.unquoted() }
      source.Changed(_) => Failure {
        cause: :read_failed,
        message: "an input changed while it was being read, so try again when"
          + " {if options.mirror is none { "both" } else { "all" }} are finished",
      }
      Mistake(:in_objects(invalid)) => invalid_input(options.objects, invalid)
      Mistake(:in_captures(invalid)) => invalid_input(options.captures, invalid)
      Mistake(:in_mirror(invalid)) =>
        invalid_input(options.mirror else panic("a mirror was read"), invalid)
    }
  }
}

fn invalid_input(file: cli.File, invalid: InvalidInput) -> Failure {
  Failure { cause: :invalid_input, message: "{file.text()}: {invalid.message()}" }
}

fn plan_update(survey: Survey, plan: Plan, copy_limit: Int?, named: Names) -> Steps {
  from survey, plan
  proved require survey.demand() == plan.demand
  claim if succeeds {
    result.is_for(survey, plan, copy_limit) and update.goes_far_enough(result)
  }

  update.steps_for(survey, plan, copy_limit) catch update.OverLimit { object } {
    fail Failure {
      cause: :limit_too_low,
      message: "the next object to copy has {plan.sizes.at(object).with_noun("byte", "bytes")},"
        + " so --copy-limit has to be at least that: "
        + codec.escape_bytes(name_of(named.objects, object)),
    }
  }
}

fn run(options: Options, budget: Int, copy_limit: Int?) {
  // The plan that's saved is the one for this budget, and for the archive that was read.
  claim before saving.save_lists(_, _, saved, _, _) {
    any read_archive(_) returned given { saved.is_for(given.objects, given.captures, budget) }
  }

  // With no captures, it would evict everything.
  claim before saving.save_lists(_, _, saved, _, _) { saved.demand.captures.size > 0 }

  // Steps are saved just when a mirror was read. They take that mirror to that plan, in this limit.
  claim before saving.save_lists(_, _, saved, _, saved_steps) {
    any read_archive(_) returned given {
      if saved_steps is some(NamedSteps { steps: made, .. }) {
        given.mirror?.entries == made.survey.entries
          and made.is_for(made.survey, saved, copy_limit)
          and update.goes_far_enough(made)
      } else {
        given.mirror is none
      }
    }
  }

  cores.use_huge_pages()
  Archive { named, objects, captures, mirror } = read_archive(options)
  surveyed = if take mirror is some(Mirror { names, entries }) {
    (Survey.of(objects.unpacked(), captures, entries), names)
  } else {
    none
  }

  plan = Plan.of(objects, captures, budget)
  steps = if surveyed is some((survey, mirror_names)) {
    NamedSteps { steps: plan_update(survey, plan, copy_limit, named), mirror_names }
  } else {
    none
  }

  saving.save_lists(options.out.path(), named, plan, update: steps) catch e {
    fail Failure {
      cause: :write_failed,
      message: "couldn't save the lists: {e.operator_message()}",
    }
  }

  Console.print(lists.summary(plan))
  if steps is some(made) { Console.print(update_lists.summary(made.steps)) }
}

fn parse_size(text: Str, option: Str) -> Int {
  settings.SizeBase.decimal.parse_size(text) else fail cli.invalid(
    "rankmark",
    "{system.unquoted_line(option)} has to be a size, such as 5000, 1.5GB or 2TiB",
  )
}

fn main() -> u8 {
  options = cli.read<Options>("rankmark", reject_repeats: true) catch e { return cli.report(e) }
  budget = parse_size(options.budget, "--budget") catch e { return cli.report(e) }
  copy_limit = options.copy_limit.map(text => parse_size(text, "--copy-limit")) catch e {
    return cli.report(e)
  }

  run(options, budget, copy_limit) catch failure {
    return io.report(failure.cause.exit_code, "rankmark: {system.unquoted_line(failure.message)}")
  }

  0
}
