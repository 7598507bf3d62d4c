// Keeps room in memory for the findings and withdrawals that take trust away, whatever teams store.
import error
import runtime
import server/config
import server/slots
import ./state { max_links, State }

// A link takes up to 600 bytes, but costs more later. A change or an answer works out its whole
// package, and a finding or a withdrawal can turn links into offers. With the longest names, the
// two together took 3.3 KB a link. test/ways_to_fill_memory.py checks that this much is enough.
const room_per_link = 4096

// What's in use and the links' room have to fit in half of memory for a request to be taken. The
// store takes no more data from three quarters on, which leaves a quarter for reviews.
//
// Returns the most links that the store may have after a request, or none if memory has no limit.
// Compare it inside the change, so that requests that race can't all use the same room.
pub fn links_allowed() -> Int? {
  (limit, used) = (try runtime.read(:memory_limit), try runtime.read(:memory_long_lived))
  (limit / 2 - used) / room_per_link
}

// An earlier build, or a run with more memory, may have taken more links than this one would have.
// It then fails unless there's still room to work out the largest package that there can be.
pub fn check_room(state: State) {
  limit = runtime.read(:memory_limit) else return
  used = runtime.read(:memory_long_lived) else return
  least = min(state.links.size() * room_per_link * 2, (used + max_links * room_per_link) / 3 * 4)
  if limit >= least { return }

  // The server itself uses up to 50 MB more when its limit is higher.
  advised = (least >> 20) + 70
  fail config.invalid(
    "STET_MEMORY",
    "leaves too little room for findings beside this data, so give it at least {advised}M",
  )
}

// Each answer works out its whole package, so those of large packages take turns. Together they get
// an eighth of memory. One that needs more than a tenth counts as that, so small ones run beside
// it.
pub fn in_turn<T: Owned>(links: Size, answer: fn() -> T fails error.Error) -> T {
  limit = runtime.read(:memory_limit) else return answer()
  slots.run_when_free_by_size(
    "answers",
    min(links * room_per_link, limit / 10),
    limit / 8,
    30s,
    answer,
  ) else fail error.new(503, "too many large answers are waiting")
}
