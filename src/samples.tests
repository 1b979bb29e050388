// Object graphs for tests.
import graph { Graph }
import ./objects { ByteCount, Objects }

// Each row is an object's size, and the objects that it needs.
pub fn objects_of(rows: [(ByteCount, List<Int>)]) -> Objects {
  Objects { sizes: rows.map(row => row.0), needs: Graph.of_lists(rows.map(row => row.1)) }
}
