# Who Holds the Stick

A village debate game for four to eight players, served over TCP to any line-by-line client.

    stet build
    tmp/main --listen 127.0.0.1:9000
