# Shared Radio Spectrum Feed

A broker that gives each student a chosen slice of one radio dish's spectrum, at their own
resolution and averaging time.
