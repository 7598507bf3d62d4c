// Keeps room in memory for the findings and withdrawals that take trust away, whatever teams store.
import error
import runtime
import server/config
import server/slots
import ./state { max_links, State }

// A link takes up to 600 bytes, but costs more later. A change or an answer works out its whole
// package, and a finding or a withdrawal can turn links into offers. With the longest names, the
// two together took 3.3 KB a link. test/ways_to_fill_memory.py checks that this much is enough.
const room_per_link = 4096

// ## Taking a request

// What's in use and the links' room have to fit in half of memory for a request to be taken. The
// store takes no more data from three quarters on, which leaves a quarter for reviews.
fn requests_share(limit: Int) -> Int { limit / 2 }

// The most links that the store may have after a request, or none if memory has no limit.
pub type Room { links: Int? }

// A change can't measure memory, so call this just before it.
pub fn measure_room() -> Room {
  limit = runtime.read(:memory_limit) else return Room { links: none }
  used = runtime.read(:memory_long_lived) else return Room { links: none }
  Room { links: (requests_share(limit) - used) / room_per_link }
}

// Call this inside the change, so that requests that race can't all use the same room.
pub fn Room.permit_links(self, state: State, added: Int) {
  if @links is some(most) and state.links.size() + added > most {
    fail error.new(507, "requests have used their share of memory", code: "memory")
  }
}

// ## Starting

// The least limits of which these bytes are the requests' half, and the store's three quarters.
fn limit_for_requests(bytes: Int) -> Int { bytes * 2 }
fn limit_for_store(bytes: Int) -> Int { bytes / 3 * 4 }

// The server itself uses up to 50 MB more when its limit is higher. That has to fit in the store's
// three quarters too, so it takes 67 MB more of a limit, which this rounds up.
const advice_margin_mb = 70

// An earlier build, or a run with more memory, may have taken more links than this one would have.
// It then fails unless there's still room to work out the largest package that there can be.
pub fn check_room_to_start(state: State) {
  limit = runtime.read(:memory_limit) else return
  used = runtime.read(:memory_long_lived) else return
  for_every_link = limit_for_requests(state.links.size() * room_per_link)
  for_largest_package = limit_for_store(used + max_links * room_per_link)
  least = min(for_every_link, for_largest_package)
  if limit >= least { return }

  advised_mb = (least >> 20) + advice_margin_mb
  fail config.invalid(
    "STET_MEMORY",
    "leaves too little room for findings beside this data, so give it at least {advised_mb}M",
  )
}

// ## Answering

// Each answer works out its whole package, so those of large packages take turns. Together they get
// an eighth of memory. One that needs more than a tenth counts as that, so small ones run beside
// it.
pub fn in_turn<T: Owned>(links: Size, answer: fn() -> T fails error.Error) -> T {
  limit = runtime.read(:memory_limit) else return answer()
  slots.run_when_free_by_size(
    "answers",
    min(links * room_per_link, limit / 10),
    limit / 8,
    30s,
    answer,
  ) else fail error.new(503, "too many large answers are waiting")
}
