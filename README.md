# Sequencing pool submission

A TCP server that checks whether DNA samples can share a sequencing run without their tags being confused, and divides them among lanes when they can't.

    stet build
    tmp/main --listen 127.0.0.1:7400
