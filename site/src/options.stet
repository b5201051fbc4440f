// How the cook likes the pot to be shown.

pub var shows_heat = false

pub fn show_heat(is_on: Bool) { @shows_heat = is_on }
