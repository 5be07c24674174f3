// Fingers and mouse buttons that are down at the same time, which a browser reports in odd ways.
