// A slow model of the files and the trash, written from NOTES.md. It has no disk, no records and no
// searches, and shares no code with the program. Every entry that has ever been made is a node, and
// is known by its position in `nodes`.

pub const home = 0

// A link leads to the entry of the home folder that has this name, if there is one.
pub type Kind = folder | file | link(Text)

type Place = top | inside(folder: Size) | item(id: Int) | gone

// A folder and its stand-ins have the same `lineage`.
data Node { kind: Kind, name: Text, place: Place, lineage: Size }

// A folder, and the name that it had when something below it was trashed.
data Stop { folder: Size, name: Text }

// `ways` has the folders that were above each deletion, by its ID. `had_choice` says that the
// latest restore met a case in which the rules allow more than one answer.
pub type Model {
  nodes: List<Node> = [Node { kind: :folder, name: "", place: :top, lineage: home }],
  ways: Map<Int, List<Stop>> = Map(),
  stayed: Set<Size> = Set(),
  pub readonly had_choice: Bool = false,
}

pub fn Model.new() -> Model { Model {} }

// The folders above a node, from its item or the home folder down, and then the node.
fn Model.chain(self, at: Size) -> List<Size> {
  if @nodes[at].place is :inside(folder) { @chain(folder) + [at] } else { [at] }
}

// The ID of the deletion that holds a node, or 0 if it isn't in the trash.
pub fn Model.id_of(self, at: Size) -> Int {
  if @nodes[@chain(at)[0]].place is :item(id) { id } else { 0 }
}

fn Model.nodes_where(self, test: fn(Size) -> Bool) -> List<Size> {
  List.filled_by(@nodes.size, at => Size(at)).filter(test)
}

pub fn Model.live(self) -> List<Size> { @nodes_where(at => @chain(at)[0] == home) }

pub fn Model.trashed(self) -> List<Size> { @nodes_where(at => @id_of(at) != 0) }

pub fn Model.items(self) -> List<Size> { @nodes_where(at => @nodes[at].place is :item(_)) }

pub fn Model.is_folder(self, at: Size) -> Bool { @nodes[at].kind is :folder }

pub fn Model.is_within(self, at: Size, folder: Size) -> Bool { @chain(at).has(folder) }

fn Model.children(self, folder: Size) -> List<Size> {
  @nodes_where(at => @nodes[at].place == :inside(folder)).sorted_by(at => @nodes[at].name[..])
}

pub fn Model.child(self, folder: Size, name: Str) -> Size? {
  @children(folder).first_where(at => @nodes[at].name == name)
}

// The folders above a node, or those that were when it was trashed, and then the node.
fn Model.way_to(self, at: Size) -> List<Stop> {
  stops = @chain(at)
    .filter(each => each != home)
    .map(each => Stop { folder: each, name: @nodes[each].name })
  if @ways.get(@id_of(at)) is some(way) { copy way + stops } else { stops }
}

// Where a node is, or where it was when it was trashed.
pub fn Model.path(self, at: Size) -> List<Text> { @way_to(at).map(stop => stop.name) }

// Describes a node as `machine.tree` or `machine.trashed` does. A file holds its own position.
pub fn Model.entry(self, at: Size) -> Text {
  var names = @chain(at)[1..].map(each => @nodes[each].name)
  if @id_of(at) != 0 { names.insert(0, "{@id_of(at)}") }
  match @nodes[at].kind {
    :folder => "{names.join("/")}/"
    :file => "{names.join("/")}={at}"
    :link(target) => "{names.join("/")}->/here/{target}"
  }
}

pub fn Model.make(edit self, take kind: Kind, folder: Size, name: Str) -> Size {
  at = @nodes.size
  @nodes.push(Node { kind, name, place: :inside(folder), lineage: at })
  at
}

pub fn Model.move(edit self, at: Size, folder: Size, name: Str) {
  @nodes[at].place = :inside(folder)
  @nodes[at].name = name
}

pub fn Model.remove(edit self, at: Size) { @nodes[at].place = :gone }

pub fn Model.put(edit self, at: Size) {
  var way = @way_to(at)
  _ = way.pop()
  id = @ways.size + 1
  @ways[id] = way
  @nodes[at].place = :item(id)
}

// Returns whether it came back.
pub fn Model.restore(edit self, at: Size, merges: Bool) -> Bool {
  (@stayed, @had_choice) = (Set(), false)
  @bring_back(at, none, merges)
  @forget_stand_ins_if_empty()
  @id_of(at) == 0
}

pub fn Model.restore_as(edit self, at: Size, folder: Size, name: Str) -> Bool {
  @had_choice = false
  if @child(folder, name) is not none { return false }
  @move(at, folder, name)
  @forget_stand_ins_if_empty()
  true
}

fn Model.forget_stand_ins_if_empty(edit self) {
  if not @items().is_empty() { return }
  for at in 0..@nodes.size { @nodes[at].lineage = at }
}

fn Model.bring_back(edit self, at: Size, into: Size?, merges: Bool) {
  if @choose_kin(at, @live()) is some(stand_in) { return @merge(at, stand_in, merges) }
  name = @nodes[at].name
  if (into else @reach_parent(at)) is some(folder) {
    occupant = @child(folder, name) else return @move(at, folder, name)
    if merges and @is_folder(at) and @is_folder(occupant) { return @merge(at, occupant, merges) }
  }

  @stayed.add(at)
}

fn Model.merge(edit self, at: Size, into: Size, merges: Bool) {
  for child in @children(at) { @bring_back(child, into, merges) }
  if not @children(at).is_empty() { return }
  @remove(at)
  (dropped, heir) = (@nodes[at].lineage, @nodes[into].lineage)
  for edit node in @nodes {
    if node.lineage == dropped { node.lineage = heir }
  }
}

fn Model.kin(self, folder: Size, among: [Size]) -> List<Size> {
  among.filter(at => @nodes[at].lineage == @nodes[folder].lineage)
}

// Any of a lineage will do, but the likeliest is the folder itself.
fn Model.choose_kin(edit self, folder: Size, among: [Size]) -> Size? {
  kin = @kin(folder, among)
  if kin.size > 1 { @had_choice = true }
  if kin.has(folder) { folder } else { kin.first() }
}

fn Model.reach_parent(edit self, at: Size) -> Size? {
  way = @way_to(at)
  @reach(way[..way.size - 1], @id_of(at))
}

// Finds or rebuilds the last folder on a way that the deletion with this ID knew.
fn Model.reach(edit self, way: [Stop], id: Int) -> Size? {
  last = way.last() else return home
  if @choose_kin(last.folder, @live()) is some(live) { return live }
  if @choose_kin(last.folder, @trashed()) is some(trashed) and @id_of(trashed) > id {
    if @chain(trashed).any(at => @stayed.has(at)) { return none }
    above = try @reach_parent(trashed)
    return @enter(above, Stop { folder: trashed, name: @nodes[trashed].name })
  }

  above = try @reach(way[..way.size - 1], id)
  @enter(above, last)
}

fn Model.enter(edit self, above: Size, stop: Stop) -> Size? {
  if @child(above, stop.name) is some(at) {
    return if @is_folder(at) { at } else { none }
  }

  rebuilt = @make(:folder, above, stop.name)
  @nodes[rebuilt].lineage = @nodes[stop.folder].lineage
  rebuilt
}
