# Rail Journey Companion

An HTTP service that gives a rail traveler one instruction at a time.
