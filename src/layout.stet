// Reads the operator's file, which names each pile's probes and gives their addresses.
import settings
import system
import ./pile { Pile, has_probes }

// Where to reach `piles[pile_index].probes[probe_index]`.
pub data Address { pile_index: Size, probe_index: Size, url: Url }

pub data Layout { piles: List<Pile>, addresses: List<Address> }

// From a pile's name to its probes, and from a probe's name to its URL.
pub type Listing = Map<Text, Map<Text, system.Setting>>

pub fn Layout.of(listing: Listing) -> Layout {
  // No pile or probe is left out, since a pile could then be certified without it.
  claim if succeeds { result.piles.size == listing.size }
  claim if succeeds {
    every index, pile in result.piles {
      is_listed_as(pile, listing.keys()[index], listing.values()[index])
    }
  }

  // A certificate has to say which pile it's for, and where that was read.
  claim if succeeds {
    every pile in result.piles {
      not pile.name.is_empty() and every probe in pile.probes { not probe.name.is_empty() }
    }
  }

  // Each probe is asked at its own URL.
  claim if succeeds {
    every address in result.addresses { is_own_address(address, result.piles, listing) }
  }

  if listing.is_empty() { fail settings.invalid("--piles", "there are no piles") }
  var layout = Layout { piles: [], addresses: [] }, seen = Set<Endpoint>()
  for pile_name, probes in listing {
    if pile_name.is_empty() { fail settings.invalid("--piles", "a pile's name is empty") }
    if probes.is_empty() {
      fail settings.invalid("--piles", "pile {pile_name} has no probes")
    }

    // Sorted, so that listing the same probes in another order doesn't count as a change.
    probe_names = probes.keys().sorted()
    for probe_index, name in probe_names {
      if name.is_empty() {
        fail settings.invalid("--piles", "in pile {pile_name}, a probe's name is empty")
      }

      url = http_url(probes[name]) else fail settings.invalid(
        "--piles",
        "probe {name} of pile {pile_name} needs an http:// URL",
      )

      // A line that was copied and not edited would have one thermometer vouch for two places.
      if not seen.add(endpoint_of(url)) {
        fail settings.invalid(
          "--piles",
          "probe {name} of pile {pile_name} has the same URL as another",
        )
      }

      layout.addresses.push(Address { pile_index: layout.piles.size, probe_index, url })
    }

    layout.piles.push(Pile.new(pile_name, probe_names))
  }

  layout
}

spec fn is_listed_as(pile: Pile, name: Text, probes: Map<Text, system.Setting>) -> Bool {
  pile.name == name and has_probes(pile, probes.keys().sorted())
}

spec fn is_own_address(address: Address, piles: [Pile], listing: Listing) -> Bool {
  piles.get(address.pile_index) is some(pile)
    and pile.probes.get(address.probe_index) is some(probe)
    and listing.get(pile.name)?.get(probe.name) is some(listed)
    and http_url(listed) == address.url
}

fn http_url(setting: system.Setting) -> Url? {
  if setting.starts_with("http://") { settings.parse_url(setting) } else { none }
}

// Where a request goes and what it asks for, which is the same however the URL is written.
data Endpoint { host: Text, port: Int, target: Text }

fn endpoint_of(url: Url) -> Endpoint {
  parts = Url.raw_parts(url) else panic("it has been parsed once already")
  written = parts.host else panic("an http:// URL has a host")
  host = if Url.host_kind(written) is some(:v6(high, low)) {
    "{high}:{low}"
  } else {
    written.lower_ascii()
  }

  Endpoint { host, port: parts.port else 80, target: parts.target() }
}
