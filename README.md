# Garden watering controller
A simulated sprinkler controller, which a plant sitter talks to over UDP. SPEC.md says what it's for.
