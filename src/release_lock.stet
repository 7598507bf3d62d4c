// Requests and cancellations of one release take turns. Otherwise the store could save a request
// and its cancellation together, and there would be no state from which to answer that request.
import error
import server/slots
import ./names { Name }

pub fn holding<T: Owned>(package: Name, release: Name, change: fn() -> T fails error.Error) -> T {
  slots.run_when_free("release {package} {release}", () => 1, 30s, change)
    else fail error.new(503, "too many changes to this release's requests are waiting")
}
