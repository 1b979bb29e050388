// rankmark OBJECTS CAPTURES --budget SIZE --out FOLDER
import cli
import cores
import io
import settings
import system
import ./archive { Archive, Mistake }
import ./input { InvalidInput }
import ./lists
import ./plan { Plan }
import ./saving
import ./source

claim never uses files except [files.read, saving.save_lists]
claim never uses saving.save_lists except [run]

// Chooses the web captures that fit a storage budget, in order of rank.
data Options {
  objects: cli.File,   // a line for each object: NAME SIZE [NEEDED-OBJECT...]
  captures: cli.File,  // a line for each capture, highest rank first: NAME ROOT-OBJECT...
  budget: Text,        // the bytes available, such as 5000, 1.5GB or 2TiB
  out: cli.File,       // a new or empty folder for the keep and evict lists
}

Options is cli.Cli {
  objects as "OBJECTS",
  captures as "CAPTURES",
  budget as "-b --budget SIZE",
  out as "-o --out FOLDER"
}

table Cause     | exit_code: u8 {
  invalid_input | 1
  read_failed   | 2
  write_failed  | 3
}

type Failure { cause: Cause, message: Text }

fn read_archive(options: Options) -> Archive {
  // The objects would use up a pipe, and leave nothing of it for the captures.
  are_same = io.is_same_file(options.objects.path(), options.captures.path()) catch error {
    fail Failure { cause: :read_failed, message: error.unquoted() }
  }

  if are_same {
    fail Failure { cause: :read_failed, message: "OBJECTS and CAPTURES have to be different files" }
  }

  tuning = archive.Tuning { seed: Random.bytes(8).load_le64(0) }
  archive.read(
    source.open(options.objects.path(), tuning.piece_size),
    source.open(options.captures.path(), tuning.piece_size),
    tuning,
  ) catch e {
    fail match e {
      io.Error(error) => Failure { cause: :read_failed, message: error.unquoted() }
      source.Changed(_) => Failure {
        cause: :read_failed,
        message: "an input changed while it was being read, so try again when both are finished",
      }
      Mistake(:in_objects(invalid)) => invalid_input(options.objects, invalid)
      Mistake(:in_captures(invalid)) => invalid_input(options.captures, invalid)
      Mistake(:in_mirror(_)) => panic("no mirror was given")
    }
  }
}

fn invalid_input(file: cli.File, invalid: InvalidInput) -> Failure {
  Failure { cause: :invalid_input, message: "{file.text()}: {invalid.message()}" }
}

fn run(options: Options, budget: Int) {
  // The plan that's saved is the one for this budget, and for the archive that was read.
  claim before saving.save_lists(_, _, saved, _) {
    any read_archive(_) returned given { saved.is_for(given.objects, given.captures, budget) }
  }

  // With no captures, it would evict everything.
  claim before saving.save_lists(_, _, saved, _) { saved.demand.captures.size > 0 }

  cores.use_huge_pages()
  Archive { named, objects, captures, .. } = read_archive(options)
  plan = Plan.of(objects, captures, budget)
  saving.save_lists(options.out.path(), named, plan) catch e {
    fail Failure {
      cause: :write_failed,
      message: "couldn't save the lists: {e.operator_message()}",
    }
  }

  Console.print(lists.summary(plan))
}

fn main() -> u8 {
  options = cli.read<Options>("rankmark") catch e { return cli.report(e) }
  budget = settings.SizeBase.decimal.parse_size(options.budget) else return cli.report(
    cli.invalid("rankmark", "--budget has to be a size, such as 5000, 1.5GB or 2TiB")
  )

  run(options, budget) catch failure {
    return io.report(failure.cause.exit_code, "rankmark: {system.unquoted_line(failure.message)}")
  }

  0
}
