// Saves the four lists, and an update's two files. One core writes them, while others format the
// lists' rows and work out the costs.
import cores
import error
import file_trees
import queue
import system
import tasks
import ./archive { Names }
import ./early_sync
import ./lists { Verdict }
import ./names/pages { Page }
import ./plan { Plan }
import ./update_lists { NamedSteps }

// Each *formatter* is a core that sends rows to the writer, by a queue of its own. A subject's
// formatters take its pages in turn.
table Subject | first_formatter: Int | formatter_count: Int {
  objects     | 0                    | 2
  captures    | 2                    | 1
}

const total_formatters = Subject.all.sum(subject => subject.formatter_count)
const queue_size = 16

type Queues { by_formatter: List<queue.Queue<List<u8>>> }

fn Queues.handle(
  edit self,
  formatter: Int,
  take request: queue.Request<List<u8>>,
) -> queue.Response<List<u8>> {
  @by_formatter[formatter].handle(request)
}

locked port Formatted = Queues { handle }

// These affect time, and never a result.
pub data Tuning { pages_per_round: Int = 96, min_sync_bytes: Int = 2_000_000 }
  where pages_per_round > 0

pub fn save_lists(
  out: Path,
  named: Names,
  plan: Plan,
  tuning: Tuning = Tuning {},
  update: NamedSteps? = none,
) {
  by_formatter = List.filled_by(total_formatters, _ => queue.Queue<List<u8>>.new(queue_size))
  with Formatted = Queues { by_formatter } {
    cores.each(1 + total_formatters, core => {
      formatter = core - 1
      if core == 0 {
        write_lists(out, named, update, tuning)
      } else if formatter < Subject.captures.first_formatter {
        send_rows(formatter, :objects, named, (verdict, page, first) => {
          verdict.object_rows(page, first, plan)
        })
      } else {
        costs = plan.extra_costs()
        send_rows(formatter, :captures, named, (verdict, page, first) => {
          verdict.capture_rows(page, first, costs, plan)
        })
      }
    })
  }
}

fn Subject.pages(self, named: Names) -> [Page] {
  from named

  match self {
    :objects => named.objects
    :captures => named.captures
  }
}

// Stops early if the writer has failed.
fn send_rows(
  formatter: Int,
  subject: Subject,
  named: Names,
  format: fn(Verdict, Page, Int) -> List<u8>,
) {
  for verdict in Verdict.all {
    var first = 0
    for number, page in subject.pages(named) {
      if subject.formatter_of(number) == formatter {
        rows = format(verdict, page, first)
        if not queue.put((take request) => Formatted.handle(formatter, request), rows) { return }
      }

      first += page.count()
    }
  }
}

fn Subject.formatter_of(self, page_number: Int) -> Int {
  @first_formatter + page_number % @formatter_count
}

// The folder appears whole or not at all, since one run's evict list beside another's keep list
// could remove what a kept capture needs.
fn write_lists(out: Path, named: Names, update: NamedSteps?, tuning: Tuning) {
  options = system.TreeOptions {
    max_total_bytes: system.no_limit,
    mode: 0o666,
    allow_empty_target: true,
  }

  var unsynced = 0
  file_trees.save_tree_with(out, options, (edit tree) => {
    for subject in Subject.all {
      for verdict in Verdict.all {
        tree.add_file("{verdict.name}-{subject.name}.tsv", add => {
          count = subject.pages(named).size
          for first in 0..count by tuning.pages_per_round {
            while_syncing(out, edit unsynced, tuning, () => {
              var bytes = 0
              for number in first..min(first + tuning.pages_per_round, count) {
                rows = receive_rows(subject.formatter_of(number))
                add(rows)
                bytes += rows.size
              }

              bytes
            })
          }
        })
      }
    }

    if update is some(made) {
      tree.add_file("steps.tsv", add => update_lists.write_steps(made, named, add))
      tree.add_file("mirror.tsv", add => update_lists.write_mirror(made.steps, named, add))
    }
  })
}

// Runs `write`, which returns how many bytes it wrote, while the earlier ones go to the disk.
fn while_syncing(
  out: Path,
  edit unsynced: Int,
  tuning: Tuning,
  write: fn() -> Int fails error.Error,
) {
  if unsynced < tuning.min_sync_bytes {
    unsynced += write()
  } else {
    unsynced =
      tasks.all(() => write(), () => early_sync.sync_unfinished(out) catch e { fail e.error() }).0
  }
}

fn receive_rows(formatter: Int) -> List<u8> {
  :ok(rows) = queue.pop<List<u8>>((take request) => Formatted.handle(formatter, request))
    else fail error.other("it was canceled")
  rows
}
