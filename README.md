# Flatbed

A server of simulated knitting machines, driven by lines of text over TCP.
