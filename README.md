# Watch Party Clock

A UDP server that keeps friends at the same moment of a film.

    stet build
    tmp/main --listen 127.0.0.1:9000
