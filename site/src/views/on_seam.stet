import ../rules/grid { Seam }

// Centers its children on one of the board's seams.
pub view OnSeam(seam: Seam, children: view()) {
  (a, b) = grid.ends(seam)
  left = F64(grid.column(a) + grid.column(b) + 1) * 50.0 / F64(grid.columns)
  top = F64(grid.row(a) + grid.row(b) + 1) * 50.0 / F64(grid.rows)

  <div
    role="group"
    aria-label="Seam {grid.seam_name(seam)}"
    style.left="{left}%"
    style.top="{top}%"
  >
    children()
  </div>
}
