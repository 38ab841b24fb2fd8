# downprune

Chooses a small set of satellite download files that still contains every good frame.
