‚µΗόίχ