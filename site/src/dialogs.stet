// Which dialog is open. The clock waits while there is one, and the keyboard's focus is inside it.

pub type Dialog = cage(id: Int) | season | help

pub var shown: Dialog? = none

pub live is_any_open = @shown is not none

// A view calls session.open_dialog or session.close_dialog, which also keep the focus with its
// cage.
pub fn show(wanted: Dialog?) { @shown = wanted }
