# Two faint layers at dusk.
daylight 0.1
ash 4200..4800 depth 0.02
ash 10500..11100 depth 0.01
