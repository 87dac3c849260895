// A slow model of the files and the trash, written from NOTES.md. It has no disk, no records and no
// searches, and shares no code with the program. Every entry that has ever been made is a node, and
// is known by its position in `nodes`.

pub const home = 0

// A link leads to the entry of the home folder that has this name, if there is one.
pub type Kind = folder | file | link(Text)

type Place = top | inside(folder: Size) | item(id: Int) | gone

// A folder and its stand-ins have the same `lineage`.
data Node { kind: Kind, name: Text, place: Place, lineage: Size }

// A folder, and the name that it had when something below it was trashed.
data Stop { folder: Size, name: Text }

// `ways` has the folders that were above each deletion, by its ID. `had_choice` says that the
// latest restore met a case in which the rules allow more than one answer.
pub type Model {
  nodes: List<Node> = [Node { kind: :folder, name: "", place: :top, lineage: home }],
  ways: Map<Int, List<Stop>> = Map(),
  stayed: Set<Size> = Set(),
  pub readonly had_choice: Bool = false,
}

pub fn Model.new() -> Model { Model {} }

// The folders above a node, from its item or the home folder down, and then the node.
fn Model.chain(self, at: Size) -> List<Size> {
  if @nodes[at].place is :inside(folder) { @chain(folder) + [at] } else { [at] }
}

// The ID of the deletion that holds a node, or 0 if it isn't in the trash.
pub fn Model.id_of(self, at: Size) -> Int {
  if @nodes[@chain(at)[0]].place is :item(id) { id } else { 0 }
}

fn Model.nodes_where(self, test: fn(Size) -> Bool) -> List<Size> {
  List.filled_by(@nodes.size, at => Size(at)).filter(test)
}

pub fn Model.live(self) -> List<Size> { @nodes_where(at => @chain(at)[0] == home) }

pub fn Model.trashed(self) -> List<Size> { @nodes_where(at => @id_of(at) != 0) }

pub fn Model.items(self) -> List<Size> { @nodes_where(at => @nodes[at].place is :item(_)) }

pub fn Model.is_folder(self, at: Size) -> Bool { @nodes[at].kind is :folder }

pub fn Model.is_within(self, at: Size, folder: Size) -> Bool { @chain(at).has(folder) }

fn Model.children(self, folder: Size) -> List<Size> {
  @nodes_where(at => @nodes[at].place == :inside(folder)).sorted_by(at => @nodes[at].name[..])
}

pub fn Model.child(self, folder: Size, name: Str) -> Size? {
  @children(folder).first_where(at => @nodes[at].name == name)
}

// The folders above a node, or those that were when it was trashed, and then the node.
fn Model.way_to(self, at: Size) -> List<Stop> {
  stops = @chain(at)
    .filter(each => each != home)
    .map(each => Stop { folder: each, name: @nodes[each].name })
  if @ways.get(@id_of(at)) is some(way) { copy way + stops } else { stops }
}

// Where a node is, or where it was when it was trashed.
pub fn Model.path(self, at: Size) -> List<Text> { @way_to(at).map(stop => stop.name) }

// Describes a node as `machine.tree` or `machine.trashed` does. A file holds its own position.
pub fn Model.entry(self, at: Size) -> Text {
  var names = @chain(at)[1..].map(each => @nodes[each].name)
  if @id_of(at) != 0 { names.insert(0, "{@id_of(at)}") }
  match @nodes[at].kind {
    :folder => "{names.join("/")}/"
    :file => "{names.join("/")}={at}"
    :link(target) => "{names.join("/")}->/here/{target}"
  }
}

pub fn Model.make(edit self, take kind: Kind, folder: Size, name: Str) -> Size {
  at = @nodes.size
  @nodes.push(Node { kind, name, place: :inside(folder), lineage: at })
  at
}

pub fn Model.move(edit self, at: Size, folder: Size, name: Str) {
  @nodes[at].place = :inside(folder)
  @nodes[at].name = name
}

pub fn Model.remove(edit self, at: Size) { @nodes[at].place = :gone }

pub fn Model.put(edit self, at: Size) {
  var way = @way_to(at)
  _ = way.pop()
  id = @ways.size + 1
  @ways[id] = way
  @nodes[at].place = :item(id)
}

// `ids` has those that the request's period or its --id leaves in. With no path, it asks for all of
// them.
pub data Request { path: List<Text>?, ids: List<Int>, is_tree: Bool }

// The paths that a trashed node goes by: its old one, and the same through each folder that its
// record names, wherever that or a stand-in is now.
pub fn Model.aliases(self, at: Size) -> List<List<Text>> {
  old_path = @path(at)
  var aliases = [copy old_path].map(path => path)
  for depth, stop in @way_to(@chain(at)[0]) {
    for kin in @kin(stop.folder, @live()) { aliases.push(@path(kin) + old_path[depth + 1..]) }
  }

  aliases
}

// Finds a path, through at most so many links.
fn Model.look_up(self, path: [Text], links: Int) -> Size? {
  var here: Size = home
  for name in path {
    here = try @child(here, name)
    if @nodes[here].kind is :link(target) {
      if links == 0 { return none }
      here = try @look_up([target], links - 1)
    }
  }

  here
}

// A path stands for itself, and for where the links in its folders lead.
fn Model.spellings(self, path: [Text]) -> List<List<Text>> {
  for size in reverse 0..path.size {
    if @look_up(path[..size], 9) is some(at) { return [@path(at) + path[size..], copy path] }
  }

  [copy path]
}

fn Model.tree_of(self, path: [Text], admitted: [Size]) -> List<Size> {
  var found = admitted.filter(at => @aliases(at).has(path))
  items = admitted.filter(at => @items().has(at)).sorted_by(at => -@id_of(at))
  found.append(items.filter(at => @path(at).starts_with(path)))
  for item in items {
    in_tree = @live().filter(at => @path(at).starts_with(path))
      + @trashed().filter(at => found.any(piece => @is_within(at, piece)))
    if @way_to(item).any(stop => not @kin(stop.folder, in_tree).is_empty()) { found.push(item) }
  }

  found
}

// Gives the newest first, and leaves out each node that's inside another.
fn Model.in_order(self, nodes: [Size]) -> List<Size> {
  @trashed()
    .filter(at => nodes.has(at) and @chain(at).count(each => nodes.has(each)) == 1)
    .sorted_by(at => @path(at))
    .sorted_by(at => -@id_of(at))
}

pub fn Model.asked_for(self, request: Request) -> List<Size> {
  admitted = @trashed().filter(at => request.ids.has(@id_of(at)))
  paths = @spellings(request.path else return @in_order(admitted))
  if request.is_tree {
    return @in_order(paths.flat_map(path => @tree_of(path, admitted)))
  }

  // One deletion may have a version for each spelling or alias, and then there are several.
  versions = admitted.filter(at => paths.any(path => @aliases(at).has(path)))
  versions.filter(at => versions.all(other => @id_of(other) <= @id_of(at)))
}

fn Model.choose(edit self, request: Request) -> List<Size> {
  asked = @asked_for(request)
  @had_choice = not request.is_tree and asked.size > 1
  if @had_choice { [asked[0]] } else { asked }
}

// Returns whether something was asked for, and all of it came back.
pub fn Model.restore(edit self, request: Request, merges: Bool) -> Bool {
  var wanted = @choose(request)
  loop {
    before = copy @nodes
    @stayed = Set()
    for at in @in_order(wanted) { @bring_back(at, none, merges) }
    @forget_stand_ins_if_empty()
    if not request.is_tree or @nodes == before { break }
    wanted.append(@asked_for(request))
  }

  not wanted.is_empty() and @in_order(wanted).is_empty()
}

pub fn Model.restore_as(edit self, request: Request, folder: Size, name: Str) -> Bool {
  [at] = @choose(request) else return false
  if @child(folder, name) is not none { return false }
  @move_out(at, folder, name)
  @forget_stand_ins_if_empty()
  true
}

// Two folders that are both outside the trash don't stand in for each other.
fn Model.move_out(edit self, at: Size, folder: Size, name: Str) {
  @move(at, folder, name)
  for moved in @nodes_where(each => @is_within(each, at)) {
    other = @kin(moved, @live()).first_where(each => each != moved) else continue
    for member in @kin(moved, @nodes_where(_ => true)) { @nodes[member].lineage = other }
    @nodes[moved].lineage = moved
  }
}

fn Model.forget_stand_ins_if_empty(edit self) {
  if not @items().is_empty() { return }
  for at in 0..@nodes.size { @nodes[at].lineage = at }
}

fn Model.bring_back(edit self, at: Size, into: Size?, merges: Bool) {
  if @choose_kin(at, @live()) is some(stand_in) { return @merge(at, stand_in, merges) }
  name = @nodes[at].name
  if (into else @reach_parent(at)) is some(folder) {
    occupant = @child(folder, name) else return @move_out(at, folder, name)
    if merges and @is_folder(at) and @is_folder(occupant) { return @merge(at, occupant, merges) }
  }

  @stayed.add(at)
}

fn Model.merge(edit self, at: Size, into: Size, merges: Bool) {
  for child in @children(at) { @bring_back(child, into, merges) }
  if not @children(at).is_empty() { return }
  @remove(at)
  (dropped, heir) = (@nodes[at].lineage, @nodes[into].lineage)
  for edit node in @nodes {
    if node.lineage == dropped { node.lineage = heir }
  }
}

fn Model.kin(self, folder: Size, among: [Size]) -> List<Size> {
  among.filter(at => @nodes[at].lineage == @nodes[folder].lineage)
}

// Any of a lineage will do, but the likeliest is the folder itself.
fn Model.choose_kin(edit self, folder: Size, among: [Size]) -> Size? {
  kin = @kin(folder, among)
  if kin.size > 1 { @had_choice = true }
  if kin.has(folder) { folder } else { kin.first() }
}

fn Model.reach_parent(edit self, at: Size) -> Size? {
  way = @way_to(at)
  @reach(way[..way.size - 1], @id_of(at))
}

// Finds or rebuilds the last folder on a way that the deletion with this ID knew.
fn Model.reach(edit self, way: [Stop], id: Int) -> Size? {
  last = way.last() else return home
  if @choose_kin(last.folder, @live()) is some(live) { return live }
  if @choose_kin(last.folder, @trashed()) is some(trashed) and @id_of(trashed) > id {
    if @chain(trashed).any(at => @stayed.has(at)) { return none }
    above = try @reach_parent(trashed)
    return @enter(above, Stop { folder: trashed, name: @nodes[trashed].name })
  }

  above = try @reach(way[..way.size - 1], id)
  @enter(above, last)
}

fn Model.enter(edit self, above: Size, stop: Stop) -> Size? {
  if @child(above, stop.name) is some(at) {
    return if @is_folder(at) { at } else { none }
  }

  rebuilt = @make(:folder, above, stop.name)
  @nodes[rebuilt].lineage = @nodes[stop.folder].lineage
  rebuilt
}
