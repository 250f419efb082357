# Loyalty Points Recount

An HTTP service that works out supermarket points, and explains how a late receipt or a return
changes them.
