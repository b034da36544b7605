// Whether the panel shows its numbers. A firing puts them away, so that the picture can be seen.

pub var are_shown = true

pub fn show() { @are_shown = true }

pub fn hide() { @are_shown = false }

pub fn toggle() { @are_shown = not @are_shown }
