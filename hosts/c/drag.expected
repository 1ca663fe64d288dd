fits
fits
fits
conflict at 123
fits
fits
fits
