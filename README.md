# Was That for Me

A puzzle game for the terminal: cross a town square by starting chains of mistaken waves.
