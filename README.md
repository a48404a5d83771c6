# sturgeon
A library for C that follows the water of an indoor sturgeon farm. SPEC.md says what it's for.
