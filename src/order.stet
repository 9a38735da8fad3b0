// Decides the order in which windows are dealt into rows.
import ./geometry { doubled_center_x, doubled_center_y }
import ./input { Window }

// Ids break the last ties, so that restacking the windows doesn't reshuffle the overview.
pub fn top_to_bottom(windows: [Window]) -> List<Window> {
  claim is_permutation(result, windows)

  windows.sorted_by(
    window => (doubled_center_y(window.frame), doubled_center_x(window.frame), window.id)
  )
}
