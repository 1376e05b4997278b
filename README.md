# longpowers

A package that guards days of repeated modular squaring with a running product check, and rolls back to verified work when the arithmetic goes wrong. SPEC.md is the brief, and NOTES.md has the rules.
