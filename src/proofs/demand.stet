// Why `Chains.demand` counts right. Think of a token for each release, which is handed back along
// its chain. Longer chains go first, so every token that will pass a release is there by its turn.
part of chains

type Way = MapEntry<Name, Best>

spec fn last_link(way: Way) -> Link { Link { from: way.value.from, to: way.key } }

spec fn lists_longest_first(best: Map<Name, Best>, ways: [Way]) -> Bool {
  (every way in ways { best.get(way.key) == some(way.value) })
    and (every release, _ in best {
      any way in ways { way.key == release }
    })
    and every j in 0..ways.size {
      every i in 0..j {
        ways[i].key != ways[j].key and ways[i].value.cost.length >= ways[j].value.cost.length
      }
    }
}

// Where a release's token is after the first `done` ways.
spec fn token_place(ways: [Way], done: Int, release: Name) -> Name? {
  way = ways.get(done - 1) else return release
  place = token_place(ways, done - 1, release)
  if place == some(way.key) { way.value.from } else { place }
}

spec fn count_at(ways: [Way], done: Int, releases: [Name], place: Name) -> Int {
  releases.count(release => token_place(ways, done, release) == some(place))
}

spec fn Chains.count_using(self, releases: [Name], link: Link) -> Int {
  releases.count(release => @recorded_chain(release).has(link))
}

proof fn count_is_handed_on(ways: [Way], done: Int, releases: [Name]) {
  require 0 <= done < ways.size
  claim every place: Name {
    if place != ways[done].key {
      count_at(ways, done + 1, releases, place)
        == count_at(ways, done, releases, place)
          + if ways[done].value.from == some(place) {
            count_at(ways, done, releases, ways[done].key)
          } else {
            0
          }
    }
  }
}

proof fn recorded_link_is_a_way(chains: Chains, place: Name?, link: Link) {
  decreases length_at(chains.best, place)
  claim if chains.recorded_chain(place).has(link) {
    chains.best.get(link.to) is some(way)
      and way.from == link.from
      and (place == some(link.to) or way.cost.length < length_at(chains.best, place))
  }

  if place is some(to) and chains.best.has(to) {
    recorded_link_is_a_way(chains, chains.best[to].from, link)
  }
}

proof fn token_stays_on_its_chain(chains: Chains, ways: [Way], done: Int, release: Name) {
  require lists_longest_first(chains.best, ways), 0 <= done <= ways.size
  decreases done

  spec place = token_place(ways, done, release)
  claim every i in 0..done { place != some(ways[i].key) }
  claim every i in done..ways.size {
    chains.recorded_chain(place).has(last_link(ways[i]))
      == chains.recorded_chain(release).has(last_link(ways[i]))
  }

  if done > 0 {
    token_stays_on_its_chain(chains, ways, done - 1, release)
    recorded_chain_ends_with_its_way(chains, ways[done - 1].key)
  }
}

proof fn count_is_complete(chains: Chains, ways: [Way], done: Int, releases: [Name]) {
  require lists_longest_first(chains.best, ways), 0 <= done < ways.size
  claim count_at(ways, done, releases, ways[done].key)
    == chains.count_using(releases, last_link(ways[done]))

  prove every release in releases {
    (token_place(ways, done, release) == some(ways[done].key))
      == chains.recorded_chain(release).has(last_link(ways[done]))
  } by {
    token_stays_on_its_chain(chains, ways, done, release)
    recorded_link_is_a_way(chains, token_place(ways, done, release), last_link(ways[done]))
  }
}

proof fn missing_link_is_recorded(chains: Chains, release: Name, link: Link) {
  claim is_missing_for(chains.efforts, link, release)
    == (chains.efforts.get(link) is some(:missing(_)) and chains.recorded_chain(release).has(link))

  if chains.best.has(release) {
    recorded_chain_is_preferred(chains, release)
    recorded_chain_meets_its_cost(chains, release)
  }

  only_the_recorded_chain_is_preferred(chains, release)
}

proof fn missing_links_are_recorded(chains: Chains, releases: [Name], link: Link) {
  claim releases.count(release => is_missing_for(chains.efforts, link, release))
    == if chains.efforts.get(link) is some(:missing(_)) {
      chains.count_using(releases, link)
    } else {
      0
    }

  claim chains.count_using(releases, link) == 0
    or (chains.best.get(link.to) is some(way) and way.from == link.from)

  prove every release in releases {
    is_missing_for(chains.efforts, link, release)
      == (chains.efforts.get(link) is some(:missing(_))
        and chains.recorded_chain(release).has(link))
  } by {
    missing_link_is_recorded(chains, release, link)
  }

  if releases.first_where(release => chains.recorded_chain(release).has(link)) is some(user) {
    recorded_link_is_a_way(chains, user, link)
  }
}
