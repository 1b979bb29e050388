// All that the inputs say, once they've been read.
import ./names/pages { Page }
import ./objects { Entry }
import ./packed { PackedObjects }
import ./rows { Rows }

// An object's id is the position of its name. The captures are in order of rank, highest first.
pub data Archive { named: Names, objects: PackedObjects, captures: Rows, mirror: Mirror? }

pub data Names { objects: List<Page>, captures: List<Page> }

// A name and an entry for each line of the mirror's listing.
pub data Mirror { names: List<Page>, entries: List<Entry> }
