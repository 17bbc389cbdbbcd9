// Which libraries hold each of a journal's issues.
import ./journals { Journal }

// Each group is a list of libraries, in order of their names, and `group_at` has a group for each
// published issue. Issues in a row share a group for as long as their holders are the same, so the
// audit can see where those change without going through the libraries again for every statement.
pub type Holders { pub readonly groups: List<List<Text>>, pub readonly group_at: List<Size> }
  claim every group in @group_at { group < @groups.size }

pub spec fn Holders.are_for(self, journal: Journal) -> Bool {
  @group_at.size == journal.published.issues.size and every at, group in @group_at {
    every library: Text { @groups[group].has(library) == journal.is_held(library, at) }
  }
}

pub fn Holders.of(journal: Journal) -> Holders {
  claim result.are_for(journal)

  shelves = journal.shelves()
  var groups = List<List<Text>>(), group_at = List<Size>()
  for at in 0..journal.published.issues.size {
    invariant group_at.size == at and (at == 0 or group_at[at - 1] == groups.size - 1)
    invariant every done, group in group_at {
      group < groups.size
        and every library: Text { groups[group].has(library) == journal.is_held(library, done) }
    }

    if at == 0 or shelves.any(shelf => shelf.held[at] != shelf.held[at - 1]) {
      groups.push(shelves.filter_map(shelf => if shelf.held[at] {
        some(shelf.library)
      } else {
        none
      }))
    }

    group_at.push(groups.size - 1)
  }

  Holders { groups, group_at }
}
