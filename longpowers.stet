// Repeated modular squaring that checks itself, and rolls back when the arithmetic goes wrong.

pub module
