# Saves Caught Mid Write

A TCP server that collects a many-file game save while play continues.

    stet build
    TOKENS=ann:a-long-random-token tmp/main --listen 127.0.0.1:7400 --data data
