// The object graph: how large each stored object is, and which others it needs.
import ./rows { Rows }
import ./web { Web }

pub type ByteCount = Int where it >= 0

// An object's position in the graph.
pub type ObjectId = u32

// Objects may need each other in a cycle, as two pages that frame each other do.
pub data Objects { sizes: List<ByteCount>, needs: Rows } where sizes.size == needs.count()

pub spec fn Objects.web(self) -> Web { Web { sizes: @sizes, needs: @needs.lists() } }

// A line of a mirror's listing: the object that has its name, if any does, and the size that it
// gives.
pub data Entry { object: ObjectId?, size: ByteCount }
