# Pearl Strand Matching Table

A TCP server that composes necklaces and earring pairs from a pearl harvest.

    stet build
    tmp/main --listen 127.0.0.1:7000 --data data
