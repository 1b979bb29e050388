// Object graphs for tests.
import graph { Graph }
import random
import ./model { Sample }
import ./objects { ByteCount, Objects }

// Each row is an object's size, and the objects that it needs.
pub fn objects_of(rows: [(Int, List<Int>)]) -> Objects {
  Objects {
    sizes: rows.map(row => ByteCount(row.0)),
    needs: Graph.of_lists(rows.map(row => row.1)),
  }
}

// Any object may need any other, so there are cycles, repeats, and objects that nothing needs.
pub fn tangle(seed: u64, max_objects: Int) -> Sample {
  var rng = random.new(seed)
  count = rng.between(1, max_objects)
  max_needs = rng.between(1, 4)
  objects = List.filled_by(count, _ => (rng.below(6), some_below(edit rng, max_needs, count)))
  captures = List.filled_by(rng.below(20), _ => some_below(edit rng, 2, count) + [rng.below(count)])
  Sample { objects, captures, budget: rng.below(2 * count) }
}

fn some_below(edit rng: random.Rng, max_count: Int, limit: Int) -> List<Int> {
  count = rng.between(0, max_count)
  List.filled_by(count, _ => rng.below(limit))
}
