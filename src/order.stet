// Decides the order in which windows are dealt into rows.
import ./geometry { DoubledCoordinate, doubled_center_x, doubled_center_y }
import ./input { Window }
import ./order_rules { is_top_to_bottom, least_id, mean_x, mean_y, place_in_order }

// Where a window's group is on the desktop, or the window itself if it has no group. Two windows
// have the same anchor only if they're in the same group.
pub data Anchor { y: DoubledCoordinate, x: DoubledCoordinate, least_id: Int }

spec fn Anchor.is_of(self, members: [Window]) -> Bool {
  @y == mean_y(members) and @x == mean_x(members) and @least_id == least_id(members)
}

pub type Anchors { of_groups: Map<Int, Anchor> }

pub spec fn Anchors.knows(self, window: Window) -> Bool {
  if window.group is some(group) { @of_groups.has(group) }
}

pub spec fn Anchors.are_for(self, windows: [Window]) -> Bool {
  every window in windows {
    if window.group is some(group) {
      @of_groups.get(group) is some(anchor)
        and anchor.is_of(windows.filter(other => other.group == window.group))
    }
  }
}

pub fn Anchors.new(windows: [Window]) -> Anchors {
  claim result.are_for(windows)

  var of_groups = Map<Int, Anchor>()
  groups = windows.group_by(window => window.group)
  for key, members in groups {
    invariant every group: Int {
      if groups.get(group) is some(done) and not _rest.has(group) {
        of_groups.get(group) is some(anchor) and anchor.is_of(done)
      }
    }

    if key is some(group) { of_groups[group] = mean_anchor(members) }
  }

  Anchors { of_groups }
}

pub fn Anchors.get(self, window: Window) -> Anchor {
  proved require @knows(window)
  claim never panics

  if window.group is some(group) { return @of_groups[group] }
  Anchor {
    y: doubled_center_y(window.frame),
    x: doubled_center_x(window.frame),
    least_id: window.id,
  }
}

fn mean_anchor(members: [Window]) -> Anchor {
  proved require not members.is_empty()
  claim result.is_of(members)

  Anchor {
    y: mean(members.map(window => doubled_center_y(window.frame))),
    x: mean(members.map(window => doubled_center_x(window.frame))),
    least_id: members.map(window => window.id).min() else never,
  }
}

fn mean(values: [DoubledCoordinate]) -> DoubledCoordinate {
  proved require not values.is_empty()
  claim result == values.sum().floor_div(values.size)
  claim never panics

  Int(values.sum(value => i128(value)).floor_div(values.size))
}

// A group's members come one after another. Ids break the last ties, so that restacking the windows
// doesn't reshuffle the overview.
pub fn top_to_bottom(windows: [Window], anchors: Anchors) -> List<Window> {
  proved require anchors.are_for(windows)
  claim is_top_to_bottom(result, windows)

  placed = windows.map(window => (anchors.place(window), window))
  prove every pair in placed { pair.0 == place_in_order(pair.1, windows) }
  prove placed.map(pair => pair.1) == windows
  placed.sorted_by(pair => pair.0).map(pair => pair.1)
}

fn Anchors.place(self, window: Window) -> (Int, Int, Int, Int, Int, Int) {
  proved require @knows(window)

  Anchor { y, x, least_id: id } = @get(window)
  (y, x, id, doubled_center_y(window.frame), doubled_center_x(window.frame), window.id)
}
