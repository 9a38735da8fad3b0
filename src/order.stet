// Decides the order in which windows are dealt into rows.
import ./geometry { doubled_center_x, doubled_center_y }
import ./input { Window }

// Where a window's group is on the desktop, or the window itself if it has no group. Two windows
// have the same anchor only if they're in the same group.
pub data Anchor { y: Int, x: Int, least_id: Int }

pub type Anchors { of_groups: Map<Int, Anchor> }

pub fn Anchors.new(windows: [Window]) -> Anchors {
  var of_groups = Map<Int, Anchor>()
  for key, members in windows.group_by(window => window.group) {
    if key is some(group) { of_groups[group] = mean_anchor(members) }
  }

  Anchors { of_groups }
}

pub fn Anchors.get(self, window: Window) -> Anchor {
  if window.group is some(group) { @of_groups[group] } else { mean_anchor([window]) }
}

fn mean_anchor(members: [Window]) -> Anchor {
  Anchor {
    y: members.sum(window => doubled_center_y(window.frame)).floor_div(members.size),
    x: members.sum(window => doubled_center_x(window.frame)).floor_div(members.size),
    least_id: members.min_by(window => window.id)?.id else panic("a group has a member"),
  }
}

// A group's members come one after another. Ids break the last ties, so that restacking the windows
// doesn't reshuffle the overview.
pub fn top_to_bottom(windows: [Window], anchors: Anchors) -> List<Window> {
  claim is_permutation(result, windows)

  windows.sorted_by(window => {
    Anchor { y, x, least_id } = anchors.get(window)
    (y, x, least_id, doubled_center_y(window.frame), doubled_center_x(window.frame), window.id)
  })
}
