// Makes sure that every probe can be stuck at once, and still leave room to save the record.
//
// A stuck probe holds its connection until its try times out. If there were fewer open files than
// probes, some would have to wait for that, so such a yard is refused before anything is saved.
import settings
import unix
import ./layout { Address }

// For the standard streams, the runtime, the lock and the record, which were seen to use about 12.
const files_for_worker = 64

// A host name takes a lookup, and connections to as many as four of its addresses at once.
const files_for_named_probe = 5

pub fn check_limit(addresses: [Address]) {
  :ok(limit, _) = Process.resource_limit(:files) else return  // Some systems have no such limit.
  needed = files_for_worker + addresses.sum(address => files_for(address.url))
  if needed > limit {
    fail settings.invalid(
      "--piles",
      "these probes need {needed} open files, and the limit is {limit} (see ulimit -Hn)",
    )
  }
}

fn files_for(url: Url) -> Int {
  host = Url.raw_parts(url)?.host else ""
  if Url.host_kind(host) is some(:v4(_) | :v6(_, _)) { 1 } else { files_for_named_probe }
}
