// Finds the grants that list a category, without reading all the others. In books that are coded by
// project, a category has one grant out of thousands.
import ../funding { Category, Grant }

// For each category that any grant lists, those grants' positions.
pub type Listings = Map<Category, List<Size>>

pub fn of(grants: [Grant]) -> Listings {
  claim are_of(grants, result)

  var listings = Map<Category, List<Size>>()
  for at, grant in grants {
    for category, _ in grant.caps { listings.get_or_insert(category, []).push(at) }
  }

  listings
}

// Whether each category has all the grants that list it, and no others.
pub spec fn are_of(grants: [Grant], listings: Listings) -> Bool {
  (every at, grant in grants {
    every category, _ in grant.caps {
      listings.get(category) is some(positions) and positions.has(at)
    }
  })
    and every category, positions in listings {
      positions.size > 0
        and every at in positions { at < grants.size and grants[at].caps.has(category) }
    }
}
