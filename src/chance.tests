// Lets any test write a chance as the desk does.
pub fn chance_of(text: Str) -> Chance { Chance.read(text) else panic("that's a chance") }
