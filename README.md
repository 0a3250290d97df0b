# Pipe Before It's Needed

An HTTP service that gives contracted supply boats loads of pipe in the order that a laying vessel
will use them. Build it with `stet build`, and run `tmp/main`.
