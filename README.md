# Magazine binding line

A TCP server that plays a gathering and stitching machine, for the developers of its job software.

    stet build
    tmp/main --listen 127.0.0.1:9000
