# Smooth Film Pacing

A TCP server that sends films to phones on the steadiest schedule that their speed and memory allow.
