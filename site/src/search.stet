// How many heaps are tried for one scene. The first nearly always serves, and no seed is known to
// use them all up, so this is a port that lets a test cut the search short.
import ./compose { usual_heap_limit }

pub port Search {
  heap_limit() -> Size
}

pub data FullSearch {}

pub FullSearch is Search {
  fn heap_limit(self) -> Size { usual_heap_limit }
}
