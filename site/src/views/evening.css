.back { justify-self: start }
