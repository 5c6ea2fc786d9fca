# Rejecting bad uploads early

A TCP server that asks for an image file range by range, and then publishes it.

    stet build
    tmp/main --listen 127.0.0.1:7070 --data data
