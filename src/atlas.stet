// Finds where a folder is now, by its identity. Linux lets an ordinary user do that only by
// looking, so the atlas looks where the folder is likeliest to be, and only then searches all of
// the can's top. It remembers what it has seen, so one restore reads no folder twice.
import io
import ./cans { Can }
import ./folders
import ./lineages { Lineages }
import ./names { Name }
import ./records { FolderId, Parent }

// A folder that the atlas has seen. `items` is the can's items/.
pub type Spot = top | items | folder(FolderId)

// `trashed` has a path in the can's items/.
pub type Whereabouts = live(Spot) | trashed(List<Name>) | gone

// A place names only the folder above, so when a folder moves, all that's below it follows.
data Place { above: Spot, name: Name }

// `item_names` gives the name that each entry of items/ had before it was trashed.
pub type Atlas {
  can: read Can,
  pub lineages: Lineages,
  item_names: Map<Name, Name>,
  places: Map<FolderId, Place> = Map(),
  listed: Set<Spot> = Set(),
  waiting: Deque<Spot>,
  failure: io.Error? = none,  // the disk's latest, which may have hidden any folder
}

pub fn Atlas.new(can: Can, take lineages: Lineages, take item_names: Map<Name, Name>) -> Atlas {
  var waiting = Deque<Spot>()
  waiting.push_back(:top)
  waiting.push_back(:items)
  Atlas { can, lineages, item_names, waiting }
}

// Returns whether a spot is in the trash, and its path, which is from items/ if so, and otherwise
// from the top.
fn Atlas.trace(self, spot: Spot) -> (Bool, List<Name>) {
  var here = spot, path = List<Name>()
  while here is :folder(id) {
    place = @places.get(id) else panic("the atlas only gives out spots that it has seen")
    path.push(place.name)
    here = place.above
  }

  (here is :items, path.reversed())
}

// The path from the top of a spot that isn't in the trash.
pub fn Atlas.path(self, spot: Spot) -> List<Name> { @trace(spot).1 }

// Finds the last folder of `way`, which has the folders that once led to it from the top. Any of
// its lineage will do, and one that's outside the trash is preferred.
pub fn Atlas.find(edit self, way: [Parent]) -> Whereabouts {
  wanted = way.last() else return :live(:top)
  @retrace(way)
  @search(@lineages.kin(wanted.id))
}

// Whether another folder of this one's lineage is outside the trash.
pub fn Atlas.has_live_kin(edit self, id: FolderId) -> Bool {
  others = @lineages.kin(id).filter(each => each != id)
  @search(others) is :live(_)
}

fn Atlas.search(edit self, kin: [FolderId]) -> Whereabouts {
  while not @has_settled(kin) { @list(@waiting.pop_front() else break) }

  spots = @seen(kin)
  if spots.first_where(spot => not @trace(spot).0) is some(live) { return :live(live) }
  if spots.size < kin.size and @failure is some(failure) { fail failure }
  if spots.first() is some(trashed) { :trashed(@trace(trashed).1) } else { :gone }
}

fn Atlas.seen(self, kin: [FolderId]) -> List<Spot> {
  kin.filter(id => @places.has(id)).map(id => Spot.folder(id))
}

// Whether there's no use in looking any further for a lineage.
fn Atlas.has_settled(self, kin: [FolderId]) -> Bool {
  spots = @seen(kin)
  spots.size == kin.size or spots.any(spot => not @trace(spot).0)
}

// Goes down the old way. That finds each folder that has stayed, been renamed or been trashed.
fn Atlas.retrace(edit self, way: [Parent]) {
  var above: List<Spot> = [:top]
  for parent in way {
    kin = @lineages.kin(parent.id)
    for spot in above {
      if @seen(kin).size < kin.size { @look(spot, parent.name) }
    }

    for spot in above + [:items] {
      if @seen(kin).size < kin.size { @list(spot) }
    }

    above = @seen(kin)
  }
}

// Looks at each folder in a spot.
fn Atlas.list(edit self, spot: Spot) {
  if @listed.has(spot) { return }
  @listed.add(spot)

  (is_trashed, path) = @trace(spot)
  start = if is_trashed { @can.items } else { @can.top }
  below = folders.subfolder_names(start, path) catch e {
    @failure = e
    return
  }

  for name in below { @look(spot, name) }
}

// Notes the folder that has this name, if there is one. Call it for whatever has left the trash.
pub fn Atlas.look(edit self, above: Spot, name: Name) {
  (is_trashed, path) = @trace(above)
  start = if is_trashed { @can.items } else { @can.top }
  own_name = if above is :items { @item_names.get(name) else return } else { name }
  found = folders.id_on(@can.mount, start, path + [name], own_name) catch e {
    @failure = e
    return
  }

  if found is some(id) { _ = @note(id, above, name) }
}

// Notes where a folder is. A known one only moves out of the trash, so the places never form a
// loop.
pub fn Atlas.note(edit self, id: FolderId, above: Spot, name: Name) -> Spot {
  spot: Spot = :folder(id)
  is_new = not @places.has(id)
  if is_new { @waiting.push_back(spot) }
  if is_new or (@trace(spot).0 and not @trace(above).0) { @places[id] = Place { above, name } }
  spot
}
