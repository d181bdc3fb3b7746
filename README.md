# odometer

A Stet package that animates a formatted number from one value to the next.
