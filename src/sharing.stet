// Proves what versions share, and what a preview promises. Nothing here runs. It knows every file
// that was published, which the server doesn't keep.
import ./network { Network }
import ./release { Release, Version }
import ./rollout { are_digests_of, have_same_piece }
import ./state { State }
import ./status

pub data Publication { version: Version, contents: List<u8> }

// **A version shares a piece exactly when it's one of the last nine published, and its file has the
// same piece as the last.** A repeated or refused publication changes nothing, so none is listed.
pub fn publish_each(edit state: State, publications: [Publication]) {
  require state.release is none, not publications.is_empty()
  require every later, one in publications {
    every other in publications[..later] { other.version < one.version }
  }

  spec last = publications.size - 1
  claim if succeeds {
    state.rollout() is some(current) and every version: Int, piece: Int {
      current.shares(version, piece) == any i in max(last - 8, 0)..=last {
        publications[i].version == version
          and have_same_piece(publications[i].contents, publications[last].contents, piece)
      }
    }
  }

  for done, one in publications {
    invariant if done == 0 {
      state.release is none
    } else {
      remembers(state, publications, done - 1)
    }

    state.publish(Release(one.version, one.contents), one.contents)
  }
}

spec fn remembers(state: State, publications: [Publication], last: Int) -> Bool {
  earlier = state.earlier_versions()
  0 <= last < publications.size
    and state.release?.version == publications[last].version
    and state.holds_file(publications[last].contents)
    and earlier.size == min(last, 8)
    and every age, one in earlier {
      one.version == publications[last - 1 - age].version
        and are_digests_of(one.digests, publications[last - 1 - age].contents)
        and one.is_compared_with(publications[last].contents)
    }
}

// **A preview's total is what the status shows straight after publishing, as any higher version.**
pub fn preview_and_publish(edit state: State, network: Network, next: Publication) -> Bool {
  spec current = (old state).release?.version else 0
  claim if succeeds
      and next.version > current
      and every name: Text { (old state).saved_bus(name).confirmed.version <= current } {
    result
  }

  cost = status.preview(state, network, next.contents)
  state.publish(Release(next.version, next.contents), next.contents)
  cost.outstanding == status.of_fleet(state, network).outstanding
}
