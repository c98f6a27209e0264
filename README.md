# Boccia at Your Pace

An HTTP service for correspondence boccia, in which a throw is built from a few untimed choices.
