// No night leaves a flat unpainted, but a new one could.
expect found(Scrape { flat: :desk, beneath: none }) == "bare canvas"
