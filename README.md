# Beat My Ghost

An HTTP service where tinkerers swap levels of a small jumping game, and race each other's ghosts.
