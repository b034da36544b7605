// Checks what the save remembers against the gallery, since the browser can lose one and keep the
// other.
import ./gallery
import ./rules/losses
import ./save

// Whether the gallery has every sale that it's going to, so that any other is gone.
pub live has_all_sales = gallery.is_read
  and (save.contents?.unfiled_sales.keys() else []).all(id => gallery.profits.has(id))

pub live past_panels = if @has_all_sales {
  losses.audited(gallery.profits, gallery.unreadable, save.past_panels, save.game)
} else {
  save.past_panels
}

var lost_before_this_visit = save.past_panels.loss_count()
pub live newly_lost = @past_panels.loss_count() - @lost_before_this_visit
