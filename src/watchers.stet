// The sitters who have asked to be sent alerts. They aren't saved, since each has to ask again
// every few minutes anyway.
import net
import ./alerts { AlertNumber }

const max_watchers = 1000
const watch_time = 5m

pub shared port Watchers = WatchList { watch, behind }

pub data Watch { sitter: net.Peer, seen: AlertNumber, ends: MonotonicTime }
pub type WatchList { watches: List<Watch> = [] }

pub fn new() -> WatchList { WatchList {} }

// Starts or renews a watch. Returns false if there's no room for it.
pub fn WatchList.watch(edit self, sitter: net.Peer, seen: AlertNumber, now: MonotonicTime) -> Bool {
  claim every watch in @watches { watch.sitter == sitter or (old @watches).has(watch) }

  @watches.retain(watch => watch.sitter != sitter and now < watch.ends)
  if @watches.size >= max_watchers { return false }
  @watches.push(Watch { sitter, seen, ends: now + watch_time })
  true
}

// The watches that haven't acknowledged every alert.
pub fn WatchList.behind(self, latest: AlertNumber, now: MonotonicTime) -> List<Watch> {
  claim every watch in result { @watches.has(watch) }

  @watches.filter(watch => watch.seen < latest and now < watch.ends)
}
