# Blending fuel pumps

A simulated forecourt, for developers of a filling station's register.
