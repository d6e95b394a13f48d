// Tells waiting buyers that the catalog has changed, without having each of them read each change.
//
// One task reads the changes from the store, and publishes them as an edition. A buyer who has seen
// the last edition, and has no use for any offer in this one, only has to glance at it.
import tasks
import ./catalog { Catalog, Serial, database }
import ./parts { Offer }

pub type Edition {
  pub readonly catalog: Frozen<Catalog>,
  pub readonly earlier: ProofOnly<Catalog>,
  pub readonly earlier_revision: Int,
  pub readonly changed: List<Offer>,
}
  claim @earlier_revision == @earlier.revision

  // It lists every offer that has come or gone since the earlier version.
  claim if @catalog.follows(@earlier) {
    every serial: Serial {
      (if @earlier.row(serial) is some(offer) and @catalog.row(serial) is none {
        @changed.has(offer)
      })
        and (if @catalog.row(serial) is some(offer) and serial > @earlier_revision {
          @changed.has(offer)
        })
    }
  }

pub fn Edition.new(earlier: Catalog, catalog: Frozen<Catalog>) -> Edition {
  gone = catalog.withdrawn_since(earlier).map(serial => earlier.offer(serial))
  changed = gone + catalog.published_after(earlier.revision).values()
  Edition { catalog, earlier: proof_only(earlier), earlier_revision: earlier.revision, changed }
}

pub shared port News = Desk { latest, publish }

pub type Desk { edition: Frozen<Edition> }

// It's woken for each edition.
pub const published = tasks.Notify.new()

pub fn Desk.new(catalog: Frozen<Catalog>) -> Desk {
  Desk { edition: Frozen.of(Edition(catalog, catalog)) }
}

pub fn Desk.latest(self) -> Frozen<Edition> { @edition }

fn Desk.publish(edit self, edition: Frozen<Edition>) {
  @edition = edition
  published.wake_all()
}

pub fn is_after(revision: Int) -> Bool { News.latest().catalog.revision > revision }

// Waking the buyers takes time too. So after a short burst, editions are spaced to give that a
// fifth of the time, but are never held back for longer than this.
const longest_gap = 100ms
const burst = 20ms

// Runs until it's canceled.
pub fn keep_publishing() {
  var next_at = Clock.monotonic()
  while catalog.wait_for_change(News.latest().catalog.revision) {
    start = Clock.monotonic()
    News.publish(Frozen.of(Edition(News.latest().catalog, database.state())))
    _ = tasks.sleep(0s)  // Each buyer who was woken runs now.

    end = Clock.monotonic()
    next_at = min(max(next_at, start - burst) + (end - start) * 5, end + longest_gap)
    if next_at > end { _ = tasks.sleep(next_at - end) }
  }
}
