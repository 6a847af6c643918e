# The Longest Animal

A deep-sea colony crewed by players who each control one specialized body. SPEC.md has the brief.

    stet build
    tmp/main --listen 127.0.0.1:7000 --data data
